// Answers a question about any number of berths. Each core takes a shard at a time, and answers a
// group of berths from it. They share each page that's read, and those on the same voyage share
// their bitmaps too.
import cores
import io
import ./database { Database }
import ./division { Counters }
import ./lapses { Cover }
import ./listing { Format, Listing }
import ./page_file { Damaged, PageFile }
import ./plans { Method, Need, Plan }
import ./recent { Recent }
import ./shards { Kind, Shard, Terms }
import ./spans { Span }
import ./bitmaps { Slots }

// A group's answers are all in memory at once, with a bit for each person in each of their tiers.
const tiers_in_group = 128

// With no berths, it's about all of them. `allowed` is how many requirements a person may miss.
pub data Question { berths: List<Text>, allowed: Size, method: Method?, format: Format }

// `kinds` is in order of name.
pub data Berth { id: Text, voyage: Span, kinds: List<Text> }

// How a berth is answered. Both lists have its kinds' positions among those of the group.
pub data Inquiry { berth: Berth, plan: Plan, by_name: List<Size>, by_rarity: List<Size> }

// The people in a shard who miss the same number of a berth's requirements.
pub data Tier { slots: Slots, count: Size }

// One berth in one shard. Those in `tiers[n]` miss n requirements. `pages_read` is how many pages
// of the index the method needed that no earlier berth of the group had.
pub data Finding { tiers: List<Tier>, pages_read: Size }

// One shard's part of the answers. It has the index too, if there are gaps to name.
pub data Share { findings: List<Finding>, listing: Listing, covers: List<Cover?> }

// All that it takes to print the answers for a group of berths, with nothing left to read.
pub data Answers { inquiries: List<Inquiry>, shares: List<Share>, format: Format }

// Reports on the berths a group at a time, in order of their voyages.
pub fn run<E>(database: Database, question: Question, report: fn(Answers) fails E) {
  var kinds = Map<Text, Size>()
  inquiries = inquiries_for(database, question, edit kinds)
  numbers = kinds.keys().map(name => database.schema.kinds.get(name))
  terms = database.terms()
  if not inquiries.all(inquiry => lapses.reaches(terms.horizon, inquiry.berth.voyage)) {
    fail Damaged { reason: "the index doesn't reach every voyage" }
  }

  var start: Size = 0
  while start < inquiries.size {
    var end = start, tiers = 0
    while end < inquiries.size and tiers < tiers_in_group {
      tiers += min(question.allowed, inquiries[end].by_name.size) + 1
      end += 1
    }

    group = inquiries[start..end]
    shares = cores.map(database.schema.shards, shard => {
      share_of(database.file, shard, terms, numbers, group, question)
    })

    report(Answers { inquiries: copy group, shares, format: question.format })
    start = end
  }
}

// Plans each berth, and gives each kind that they require a position in `kinds`.
fn inquiries_for(
  database: Database,
  question: Question,
  edit kinds: Map<Text, Size>,
) -> List<Inquiry> {
  var inquiries = List<Inquiry>(), holders = Map<Text, Size>()
  people = database.schema.people()
  for together in chosen_berths(database, question.berths).chunks_by(berth => berth.voyage) {
    var sharers = Map<Text, Int>()
    for berth in together {
      for kind in berth.kinds { sharers.increment(kind) }
    }

    for berth in together {
      needs = berth.kinds.map(kind => {
        count = holders.get_or_insert_by(kind, () => database.schema.holders(kind))
        Need { kind, holders: count, sharers: sharers[kind] }
      })

      plan = plans.plan(needs, people, question.allowed, question.method)
      by_name = berth.kinds.map(kind => kinds.get_or_insert(kind, kinds.size))
      by_rarity = plan.needs.map(need => kinds[need.kind])
      inquiries.push(Inquiry { berth, plan, by_name, by_rarity })
    }
  }

  inquiries
}

fn chosen_berths(database: Database, asked: [Text]) -> List<Berth> {
  var ids = asked.sorted()
  ids.dedup()
  if asked.is_empty() {
    database.schema.berths.each_row(database.file, (id, _) => ids.push(id))
  }

  voyages = database.voyages_of(ids)
  var berths = List<Berth>(), requirements = database.schema.requirements.reader()
  requirements.look_up(database.file, ids, (at, kinds) => {
    berths.push(Berth { id: ids[at], voyage: voyages[at], kinds: copy kinds })
  })

  berths.sorted_by(berth => berth.voyage)
}

// Works on one shard. Its lists are by the position of a kind. One that nobody has ever held has no
// number.
type Executor {
  file: read PageFile,
  shard: read Shard,
  terms: read Terms,
  added: Recent,
  numbers: [Kind?],
  covers: List<Cover?>,
  bitmaps: Map<Size, Frozen<Slots>> = Map(),  // These are for the current voyage.
  counters: Counters? = none,
  pages_read: Size = 0,
}

fn share_of(
  file: PageFile,
  shard: Shard,
  terms: Terms,
  numbers: [Kind?],
  group: [Inquiry],
  question: Question,
) -> Share {
  var executor = Executor {
    file,
    shard,
    terms,
    added: shard.read_recent(file),
    numbers,
    covers: List.filled_by(numbers.size, _ => none),
  }

  var findings = List<Finding>(), listed = bitmaps.no_slots(shard.people)
  for at, inquiry in group {
    if at > 0 and group[at - 1].berth.voyage != inquiry.berth.voyage { executor.bitmaps.clear() }
    finding = executor.find(inquiry, question.allowed)
    for tier in finding.tiers {
      for n, word in tier.slots { listed[n] |= word }
    }

    findings.push(finding)
  }

  has_gaps = findings.any(finding => finding.tiers[1..].any(tier => tier.count > 0))
  Share {
    findings,
    listing: Listing.read(file, shard, listed, question.format),
    covers: if has_gaps { take executor.covers } else { [] },
  }
}

fn Executor.find(edit self, inquiry: Inquiry, allowed: Size) -> Finding {
  (kinds, voyage, read_before) = (inquiry.by_rarity, inquiry.berth.voyage, @pages_read)
  found = match inquiry.plan.method {
    none | some(:bitmaps) => {
      groups = kinds.map(kind => @bitmap(kind, voyage))
      sets = division.by_bitmaps(groups, @shard.people, min(allowed, kinds.size))
      tiers = sets.map(slots => Tier.of(slots))
      return Finding { tiers, pages_read: @pages_read - read_before }
    }
    some(:counting) => {
      groups = kinds.map(kind => @covered(kind, voyage))
      var counters = @counters.take() else Counters.new(@shard.people)
      counted = counters.by_counting(groups, allowed)
      @counters = counters
      counted
    }
    some(:probing) => {
      rarest = kinds[..allowed + 1].map(kind => @covered(kind, voyage))
      division.by_probing(rarest, kinds.size, (at, candidates) => {
        @cover(kinds[at]).are_covered(candidates, voyage)
      })
    }
  }

  pages_read = @pages_read - read_before
  Finding { tiers: @sort_into_tiers(found, inquiry, allowed), pages_read }
}

// Counting and probing don't say how many requirements each person misses, so this looks them up.
fn Executor.sort_into_tiers(
  edit self,
  found: [u32],
  inquiry: Inquiry,
  allowed: Size,
) -> List<Tier> {
  var misses = List.filled(found.size, 0)
  if allowed > 0 and not found.is_empty() {
    for kind in inquiry.by_rarity {
      for at, is_covered in @cover(kind).are_covered(found, inquiry.berth.voyage) {
        misses[at] += Int(not is_covered)
      }
    }
  }

  var tiers = List.filled(allowed + 1, bitmaps.no_slots(@shard.people))
  for at, slot in found { bitmaps.add(edit tiers[misses[at]], slot) }
  tiers.map(slots => Tier.of(slots))
}

fn Tier.of(slots: [u64]) -> Tier {
  count = bitmaps.count(slots)
  Tier { slots: if count == 0 { [] } else { copy slots }, count }
}

// Returns everyone who is covered for the whole voyage, in order.
fn Executor.covered(edit self, kind: Size, voyage: Span) -> List<u32> {
  bitmaps.list(@bitmap(kind, voyage))
}

fn Executor.bitmap(edit self, kind: Size, voyage: Span) -> Frozen<Slots> {
  if not @bitmaps.has(kind) {
    slots = @cover(kind).covered(voyage)
    @bitmaps[kind] = Frozen.of(slots)
  }

  @bitmaps[kind]
}

// Reads a kind's index, the first time that it's needed.
fn Executor.cover(edit self, kind: Size) -> edit Cover fails io.Error | Damaged {
  if @covers[kind] is none {
    @covers[kind] = if @numbers[kind] is some(number) {
      @pages_read += Int(@shard.holding(number)?.index is not none)
      @shard.read_cover(@file, number, @added, @terms)
    } else {
      Cover.empty(@shard.people, @terms.horizon)
    }
  }

  @covers[kind] else panic("it has just been read")
}
