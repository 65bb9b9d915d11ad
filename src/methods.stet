// Answers one berth from one shard, by the method that its plan says.
part of executor

// Works on one shard. Its lists are by the position of a kind. One that nobody has ever held has no
// number.
type Executor {
  file: read PageFile,
  shard: read Shard,
  terms: read Terms,
  added: Recent,
  numbers: [Kind?],
  covers: List<Cover?>,
  voyage: Span? = none,
  bitmaps: Map<Size, Frozen<Slots>> = Map(),
  counters: Counters? = none,
  pages_read: Size = 0,
}
  // A bitmap that's kept is never for another voyage or another kind.
  claim every kind, slots in @bitmaps {
    @voyage is some(voyage)
      and @covers.get(kind) is some(some(cover))
      and is_bitmap_of(slots, cover, voyage)
  }

fn Executor.new(file: PageFile, shard: Shard, terms: Terms, numbers: [Kind?]) -> Executor {
  Executor {
    file,
    shard,
    terms,
    added: shard.read_recent(file),
    numbers,
    covers: List.filled_by(numbers.size, _ => none),
  }
}

// `index` has a sound Cover for each kind in the shard, and includes those that have been read.
// A claim about every such index holds whatever is in the pages that haven't been.
spec fn Executor.has_read_from(self, index: [Cover]) -> Bool {
  index.size == @covers.size
    and (every kind in 0..index.size {
      if @covers[kind] is some(cover) { identical(cover, index[kind]) }
    })
    and is_sound(index, @shard.people)
}

spec fn is_sound(index: [Cover], people: Int) -> Bool {
  every cover in index {
    cover.is_sound() and every slot: Int {
      if is_in(cover.held, slot) { slot < people }
    }
  }
}

spec fn is_covered(index: [Cover], kind: Int, slot: Int, voyage: Span) -> Bool {
  index.get(kind) is some(cover) and cover.covers(slot, voyage)
}

// Counts the requirements that a person lacks on one or more days of the voyage.
spec fn miss_count(index: [Cover], kinds: [Size], slot: Int, voyage: Span) -> Int {
  kinds.count(kind => not is_covered(index, kind, slot, voyage))
}

// Tier n has everyone in the shard who lacks exactly n requirements, and nobody else.
spec fn are_tiers(tiers: [Tier], index: [Cover], kinds: [Size], voyage: Span, people: Int) -> Bool {
  every n in 0..tiers.size {
    every slot: Int {
      is_in(tiers[n].slots, slot)
        == (0 <= slot < people and miss_count(index, kinds, slot, voyage) == n)
    }
  }
}

// From the certificates to the answer. `accepted` has those that count for each kind, by position.
// Someone is called qualified exactly if, for each requirement and each day at sea, they have one.
pub proof fn qualified_means_covered_every_day(
  inquiry: Inquiry,
  tiers: [Tier],
  index: [Cover],
  accepted: [List<Row>],
  horizon: Span,
  people: Int,
) {
  spec kinds = inquiry.by_rarity
  spec voyage = inquiry.berth.voyage

  require index.size == accepted.size, every kind in kinds { kind < index.size }
  require every kind, cover in index { cover.stands_for(accepted[kind], horizon) }
  require horizon.contains(voyage), tiers.size > 0, are_tiers(tiers, index, kinds, voyage, people)

  claim every slot in 0..people {
    is_in(tiers[0].slots, slot) == every kind in kinds {
      every day: Int {
        if rows.is_during(voyage, day) { rows.has_day(accepted[kind], slot, day) }
      }
    }
  }
}

fn Executor.find(edit self, inquiry: Inquiry, allowed: Size) -> Finding {
  claim if succeeds {
    result.tiers.size == min(allowed, inquiry.by_rarity.size) + 1
  }

  claim every index: List<Cover> {
    if succeeds and @has_read_from(index) {
      are_tiers(result.tiers, index, inquiry.by_rarity, inquiry.berth.voyage, @shard.people)
    }
  }

  // For full matches, probing takes only the first requirement's list whole, and does that before
  // it asks about any other.
  spec is_full_probe = inquiry.plan.method is some(:probing) and allowed == 0
  claim before Executor.bitmap(_, kind, _) {
    if is_full_probe { inquiry.by_rarity.first() == kind }
  }

  claim before Executor.load(_, kind) {
    if is_full_probe {
      inquiry.by_rarity.first() == kind or Executor.lists_of returned _
    }
  }

  (kinds, voyage, read_before) = (inquiry.by_rarity, inquiry.berth.voyage, @pages_read)
  found = match inquiry.plan.method {
    none | some(:bitmaps) => {
      tiers = @by_bitmaps(kinds, voyage, min(allowed, kinds.size))
      return Finding { tiers, pages_read: @pages_read - read_before }
    }
    some(:counting) => @by_counting(kinds, voyage, allowed)
    some(:probing) => @by_probing(kinds, voyage, allowed)
  }

  pages_read = @pages_read - read_before
  Finding { tiers: @sort_into_tiers(found, kinds, voyage, allowed), pages_read }
}

fn Executor.by_bitmaps(edit self, kinds: [Size], voyage: Span, allowed: Size) -> List<Tier> {
  claim if succeeds { result.size == allowed + 1 }
  claim every index: List<Cover> {
    if succeeds and @has_read_from(index) { are_tiers(result, index, kinds, voyage, @shard.people) }
  }

  groups = @bitmaps_of(kinds, voyage)
  division.by_bitmaps(groups, @shard.people, allowed).map(slots => Tier.of(slots))
}

fn Executor.by_counting(edit self, kinds: [Size], voyage: Span, allowed: Size) -> List<u32> {
  require allowed < kinds.size
  claim every index: List<Cover> {
    if succeeds and @has_read_from(index) { are_within(result, index, kinds, voyage, allowed) }
  }

  groups = @lists_of(kinds, voyage)
  var counters = @counters.take() else Counters.new(@shard.people)
  found = counters.by_counting(groups, allowed)
  @counters = counters
  prove every index: List<Cover> {
    if are_lists(groups, index, kinds, voyage) { are_within(found, index, kinds, voyage, allowed) }
  } by {
    counting_finds_all(found, groups, index, kinds, voyage, allowed)
  }

  found
}

fn Executor.by_probing(edit self, kinds: [Size], voyage: Span, allowed: Size) -> List<u32> {
  require allowed < kinds.size
  claim every index: List<Cover> {
    if succeeds and @has_read_from(index) { are_within(result, index, kinds, voyage, allowed) }
  }

  rarest = @lists_of(kinds[..allowed + 1], voyage)
  var probe = Probe.new(rarest)
  start = if allowed == 0 { 1 } else { 0 }  // All of a lone group's members are in it.
  prove every index: List<Cover> {
    if are_lists(rarest, index, kinds[..allowed + 1], voyage) {
      has_asked(probe, start, index, kinds, voyage)
    }
  } by {
    probing_starts(probe, rarest, index, kinds, voyage)
  }

  for done in start..kinds.size {
    invariant probe.allowed == allowed
    invariant every index: List<Cover> {
      if @has_read_from(index) { has_asked(probe, done, index, kinds, voyage) }
    }

    if probe.candidates.is_empty() { break }
    are_members = @are_covered(kinds[done], probe.candidates, voyage)
    probe.narrow(are_members)
    prove every index: List<Cover> {
      if @has_read_from(index) { has_asked(probe, done + 1, index, kinds, voyage) }
    } by {
      one_more_kind(index, kinds, done, voyage)
    }
  }

  probe.candidates
}

// Counting and probing don't say how many requirements each person misses, so this looks them up.
fn Executor.sort_into_tiers(
  edit self,
  found: [u32],
  kinds: [Size],
  voyage: Span,
  allowed: Size,
) -> List<Tier> {
  require allowed < kinds.size
  claim if succeeds { result.size == allowed + 1 }
  claim every index: List<Cover> {
    if @has_read_from(index) { (old self).has_read_from(index) }
  }

  claim every index: List<Cover> {
    if succeeds and @has_read_from(index) and are_within(found, index, kinds, voyage, allowed) {
      are_tiers(result, index, kinds, voyage, @shard.people)
    }
  }

  var misses = List<Size>.filled(found.size, 0)
  if allowed > 0 and not found.is_empty() { misses = @count_misses(found, kinds, voyage) }
  tiers = tiers_of(found, misses, @shard.people, allowed)
  prove every index: List<Cover> {
    if @has_read_from(index) and are_within(found, index, kinds, voyage, allowed) {
      are_tiers(tiers, index, kinds, voyage, @shard.people)
    }
  } by {
    prove every slot: Int {
      if is_listed(found, slot) { slot < @shard.people }
    } by {
      is_in_shard(index, kinds, slot, voyage, @shard.people)
    }
  }

  tiers
}

fn Executor.count_misses(edit self, slots: [u32], kinds: [Size], voyage: Span) -> List<Size> {
  claim if succeeds { result.size == slots.size }
  claim every index: List<Cover> {
    if @has_read_from(index) { (old self).has_read_from(index) }
  }

  claim every index: List<Cover> {
    if succeeds and @has_read_from(index) and bitmaps.are_ascending(slots) {
      every at in 0..slots.size { result[at] == miss_count(index, kinds, slots[at], voyage) }
    }
  }

  var misses = List<Size>.filled(slots.size, 0)
  for kind in kinds {
    answers = @are_covered(kind, slots, voyage)
    for at, is_member in answers { misses[at] += Int(not is_member) }
  }

  misses
}

fn tiers_of(found: [u32], misses: [Size], people: Size, allowed: Size) -> List<Tier> {
  require misses.size == found.size
  claim result.size == allowed + 1
  claim every n in 0..allowed + 1 {
    every slot: Int {
      is_in(result[n].slots, slot)
        == any at in 0..found.size { found[at] == slot and misses[at] == n }
    }
  }

  var sets = List.filled(allowed + 1, bitmaps.no_slots(people))
  for done, person in found {
    invariant every n in 0..allowed + 1 {
      every slot: Int {
        is_in(sets[n], slot) == any at in 0..done { found[at] == slot and misses[at] == n }
      }
    }

    bitmaps.add(edit sets[misses[done]], person)
  }

  sets.map(slots => Tier.of(slots))
}

fn Tier.of(slots: [u64]) -> Tier {
  claim every slot: Int { is_in(result.slots, slot) == is_in(slots, slot) }

  count = bitmaps.count(slots)
  Tier { slots: if count == 0 { [] } else { copy slots }, count }
}

// Returns everyone who is covered for the whole voyage, for each kind.
fn Executor.lists_of(edit self, kinds: [Size], voyage: Span) -> List<List<u32>> {
  claim if succeeds { result.size == kinds.size }
  claim every index: List<Cover> {
    if succeeds and @has_read_from(index) { are_lists(result, index, kinds, voyage) }
  }

  @bitmaps_of(kinds, voyage).map(slots => bitmaps.list(slots))
}

fn Executor.bitmaps_of(edit self, kinds: [Size], voyage: Span) -> List<Frozen<Slots>> {
  claim if succeeds { result.size == kinds.size }
  claim every index: List<Cover> {
    if succeeds and @has_read_from(index) { are_bitmaps(result, index, kinds, voyage) }
  }

  var groups = List<Frozen<Slots>>()
  for kind in kinds { groups.push(@bitmap(kind, voyage)) }
  groups
}

fn Executor.bitmap(edit self, kind: Size, voyage: Span) -> Frozen<Slots> {
  claim every index: List<Cover> {
    if @has_read_from(index) { (old self).has_read_from(index) }
  }

  claim every index: List<Cover> {
    if succeeds and @has_read_from(index) {
      every slot: Int { is_in(result, slot) == is_covered(index, kind, slot, voyage) }
    }
  }

  if @voyage != voyage {
    @bitmaps.clear()
    @voyage = voyage
  }

  if not @bitmaps.has(kind) {
    @load(kind)
    slots = @cover(kind).covered(voyage)
    @bitmaps[kind] = Frozen.of(slots)
  }

  @bitmaps[kind]
}

fn Executor.are_covered(edit self, kind: Size, slots: [u32], voyage: Span) -> List<Bool> {
  claim if succeeds { result.size == slots.size }
  claim every index: List<Cover> {
    if @has_read_from(index) { (old self).has_read_from(index) }
  }

  claim every index: List<Cover> {
    if succeeds and @has_read_from(index) and bitmaps.are_ascending(slots) {
      every at in 0..slots.size { result[at] == is_covered(index, kind, slots[at], voyage) }
    }
  }

  @load(kind)
  @cover(kind).are_covered(slots, voyage)
}

// Reads a kind's index, the first time that it's needed.
fn Executor.load(edit self, kind: Size) {
  claim every index: List<Cover> {
    if @has_read_from(index) { (old self).has_read_from(index) }
  }

  if @covers[kind] is not none { return }
  @covers[kind] = if @numbers[kind] is some(number) {
    @pages_read += Int(@shard.holding(number)?.index is not none)
    @shard.read_cover(@file, number, @added, @terms)
  } else {
    Cover.empty(@shard.people, @terms.horizon)
  }
}

fn Executor.cover(self, kind: Size) -> read Cover { @covers[kind] else panic("it has been loaded") }
