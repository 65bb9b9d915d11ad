// Answers a question about any number of berths. Each core takes a shard at a time, and answers a
// group of berths from it. They share each page that's read, and those on the same voyage share
// their bitmaps too.
part away, methods, crew, proofs/executor

import cores
import ./bitmaps { Slots, is_in, is_listed }
import ./database { Database, ShardSignon }
import ./division { Counters, Probe }
import ./lapses { Cover }
import ./listing { Format, Listing, Source }
import ./page_file { Damaged, PageFile }
import ./plans { Method, Need, Plan }
import ./recent { Recent }
import ./rows { Key, Row }
import ./schema { Schema }
import ./shards { Kind, Shard, Terms }
import ./spans { Span }

// A group's answers are all in memory at once, with a bit for each person in each of their tiers.
const tiers_in_group = 128

// With no berths, it's about all of them. `allowed` is how many requirements a person may miss.
pub data Question {
  berths: List<Text>,
  allowed: Size,
  method: Method?,
  format: Format,
  with_away: Bool = false,
}

// `kinds` is in order of name.
pub data Berth { id: Text, voyage: Span, kinds: List<Text> }

// How a berth is answered. Both lists have its kinds' positions among those of the group.
pub data Inquiry { berth: Berth, plan: Plan, by_name: List<Size>, by_rarity: List<Size> }

// The people in a shard who miss the same number of a berth's requirements.
pub data Tier { slots: Slots, count: Size }

// One berth in one shard. Those in `tiers[n]` miss n requirements. `pages_read` is how many pages
// of the index the method needed that no earlier berth of the group had. `away` is how many
// people were left out of the tiers.
pub data Finding { tiers: List<Tier>, pages_read: Size, away: Size = 0 }

// One shard's part of the answers. It has the index too, if there are gaps to name.
pub data Share { findings: List<Finding>, listing: Listing, covers: List<Cover?> }

// All that it takes to print the answers for a group of berths, with nothing left to read.
pub data Answers { inquiries: List<Inquiry>, shares: List<Share>, format: Format }

// Reports on the berths a group at a time, in order of their voyages.
pub fn run<E>(database: Database, question: Question, report: fn(Answers) fails E) {
  var kinds = Kinds {}
  berths = chosen_berths(database, question.berths)
  inquiries = inquiries_for(database.schema, berths, question, edit kinds)
  numbers = kinds.names.map(name => database.schema.kinds.get(name))
  terms = terms_for(database, berths)

  var start: Size = 0
  while start < inquiries.size {
    var end = start, tiers = 0
    while end < inquiries.size and tiers < tiers_in_group {
      tiers += min(question.allowed, inquiries[end].by_name.size) + 1
      end += 1
    }

    group = inquiries[start..end]
    shares = cores.map(database.schema.shard_positions(), at => {
      signed_on = if question.with_away { [] } else { database.signons_in(at) }
      share_of(
        database.file,
        database.schema.shards[at],
        signed_on,
        terms,
        numbers,
        group,
        question,
      )
    })

    report(Answers { inquiries: copy group, shares, format: question.format })
    start = end
  }
}

fn terms_for(database: Database, berths: [Berth]) -> Terms {
  terms = database.terms()
  if not berths.all(berth => lapses.reaches(terms.horizon, berth.voyage)) {
    fail Damaged { reason: "the index doesn't reach every voyage" }
  }

  terms
}

// The kinds that a question's berths require. Each is known by its position in `names`.
type Kinds { names: List<Text> = [], positions: Map<Text, Size> = Map() }
  claim every name, position in @positions { @names.get(position) == name }

spec fn are_positions(positions: [Size], wanted: [Text], names: [Text]) -> Bool {
  positions.size == wanted.size
    and every n in 0..wanted.size { names.get(positions[n]) == wanted[n] }
}

fn Kinds.positions_of(edit self, wanted: [Text]) -> List<Size> {
  claim (old @names).is_prefix_of(@names) and are_positions(result, wanted, @names)

  var positions = List<Size>()
  for name in wanted {
    if not @positions.has(name) {
      @positions[name] = @names.size
      @names.push(name)
    }

    positions.push(@positions[name])
  }

  positions
}

// The plan has just the berth's requirements, with the catalog's counts of their holders, and
// `by_rarity` has the plan's order.
spec fn is_planned(inquiry: Inquiry, schema: Schema, names: [Text]) -> Bool {
  needs = inquiry.plan.needs
  is_permutation(needs.map(need => need.kind), inquiry.berth.kinds)
    and (every need in needs { need.holders == schema.holders(need.kind) })
    and are_positions(inquiry.by_rarity, needs.map(need => need.kind), names)
    and are_positions(inquiry.by_name, inquiry.berth.kinds, names)
}

// Plans each berth, and gives each kind that they require a position in `kinds`.
fn inquiries_for(
  schema: Schema,
  berths: [Berth],
  question: Question,
  edit kinds: Kinds,
) -> List<Inquiry> {
  claim every inquiry in result { is_planned(inquiry, schema, kinds.names) }

  var inquiries = List<Inquiry>(), holders = Map<Text, Size>()
  people = schema.people()
  for together in berths.chunks_by(berth => berth.voyage) {
    invariant every inquiry in inquiries { is_planned(inquiry, schema, kinds.names) }
    invariant are_counts(holders, schema)

    var sharers = Map<Text, Int>()
    for berth in together {
      for kind in berth.kinds { sharers.increment(kind) }
    }

    for berth in together {
      needs = needs_of(berth, schema, sharers, edit holders)
      plan = plans.plan(needs, people, question.allowed, question.method)
      prove is_permutation(plan.needs.map(need => need.kind), needs.map(need => need.kind))
      by_name = kinds.positions_of(berth.kinds)
      by_rarity = kinds.positions_of(plan.needs.map(need => need.kind))
      inquiries.push(Inquiry { berth, plan, by_name, by_rarity })
    }
  }

  inquiries
}

spec fn are_counts(holders: Map<Text, Size>, schema: Schema) -> Bool {
  every kind, count in holders { count == schema.holders(kind) }
}

// `holders` keeps the counts that have been added up for earlier berths.
fn needs_of(
  berth: Berth,
  schema: Schema,
  sharers: Map<Text, Int>,
  edit holders: Map<Text, Size>,
) -> List<Need> {
  proved require are_counts(holders, schema)
  claim are_counts(holders, schema)
  claim result.map(need => need.kind) == berth.kinds
  claim every need in result { need.holders == schema.holders(need.kind) }

  var needs = List<Need>()
  for kind in berth.kinds {
    if not holders.has(kind) { holders[kind] = schema.holders(kind) }
    needs.push(Need { kind, holders: holders[kind], sharers: sharers[kind] })
  }

  needs
}

fn chosen_berths(database: Database, asked: [Text]) -> List<Berth> {
  var ids = asked.sorted()
  ids.dedup()
  if asked.is_empty() {
    database.schema.berths.each_row(database.file, (id, _) => ids.push(id))
  }

  voyages = database.voyages_of(ids)
  var berths = List<Berth>(), requirements = database.schema.requirements.reader()
  requirements.look_up(database.file, ids, (at, kinds) => {
    berths.push(Berth { id: ids[at], voyage: voyages[at], kinds: copy kinds })
  })

  berths.sorted_by(berth => berth.voyage)
}

fn share_of(
  file: PageFile,
  shard: Shard,
  signed_on: [ShardSignon],
  terms: Terms,
  numbers: [Kind?],
  group: [Inquiry],
  question: Question,
) -> Share {
  var executor = Executor.new(file, shard, terms, numbers)
  var findings = List<Finding>(), listed = bitmaps.no_slots(shard.people)
  for inquiry in group {
    finding = executor.offer(inquiry, question.allowed, signed_on)
    for tier in finding.tiers {
      for n, word in tier.slots { listed[n] |= word }
    }

    findings.push(finding)
  }

  has_gaps = findings.any(finding => finding.tiers[1..].any(tier => tier.count > 0))
  Share {
    findings,
    listing: Listing.new(Source.read(file, shard, listed), question.format),
    covers: if has_gaps { take executor.covers } else { [] },
  }
}
