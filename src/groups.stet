// Writes the lines for a group of people, who are in one shard and miss the same number of a
// berth's requirements.
import ./bitmaps
import ./labels { Labels, Phrase }
import ./lapses { Cover }
import ./listing { Listing }
import ./rows { Key }
import ./wording { Wording }

// `slots` has the people's bits, from the slot `start` on. A person is known here by `at`, which is
// the position of their bit. `before` and `after` go around their id and name.
pub type Group {
  listing: read Listing,
  slots: [u64],
  start: Key,
  misses: Size,
  wording: read Wording,
  before: Phrase,
  after: Phrase,
}

pub fn Group.new(
  listing: Listing,
  slots: [u64],
  start: Key,
  misses: Size,
  wording: Wording,
) -> Group {
  (before, after) = wording.around_person(misses)
  Group { listing, slots, start, misses, wording, before, after }
}

// `kinds` has the position in `covers` of each of the berth's requirements, in order of name.
pub simd fn Group.write(self, edit out: List<u8>, kinds: [Size], covers: [Cover?]) {
  if @misses == 0 {
    bitmaps.each_slot(@slots, at => @add_person(edit out, at))
  } else {
    @write_short(edit out, @find_gaps(kinds, covers))
  }
}

inline fn Group.add_person(self, edit out: List<u8>, at: Size) {
  @before.add_to(edit out)
  @listing.people.add_to(edit out, @listing.position(@start + at))
  @after.add_to(edit out)
}

// Text names a person once, above their gaps. CSV names them on every line.
simd fn Group.write_short(self, edit out: List<u8>, gaps: Gaps) {
  var first_place: Size = 0
  bitmaps.each_slot(@slots, at => {
    numbers = gaps.of_person(at, first_place, @misses)
    first_place += @misses
    @add_person(edit out, at)
    gaps.texts.add_long_to(edit out, numbers[0])
    for number in numbers[1..] {
      if @wording.format is :csv { @add_person(edit out, at) }
      gaps.texts.add_long_to(edit out, number)
    }
  })
}

// Looks up every requirement again, for all of the people at once.
simd fn Group.find_gaps(self, kinds: [Size], covers: [Cover?]) -> Gaps {
  var gaps = Gaps.new(self), non_holders = List.filled(@slots.size, u64(0))
  for requirement, kind in kinds {
    cover = covers[kind] else panic("a tier with gaps has had every index read")
    @find_non_holders(edit non_holders, cover)
    bitmaps.each_slot(non_holders, at => gaps.give(at, text_number: requirement))
    @find_lapsed(edit gaps, requirement, cover)
  }

  gaps.texts.pad()
  gaps
}

// Sets `found` to those who have neither the certificate nor a substitute, for any dates.
inline fn Group.find_non_holders(self, edit found: [u64], cover: Cover) {
  for n, edit word in found { word = @slots[n] & ~cover.held[@start / 64 + n] }
}

// All of a person's lapses in one requirement make one gap.
inline fn Group.find_lapsed(self, edit gaps: Gaps, requirement: Size, cover: Cover) {
  lapses = cover.lapses(@wording.voyage, @slots, @start)
  var first: Size = 0
  for n, lapse in lapses {
    if n + 1 < lapses.size and rows.key(lapses[n + 1]) == rows.key(lapse) { continue }
    (at, own) = (rows.key(lapse) - @start, lapses[first..n + 1])
    gaps.give(at, text_number: gaps.texts.count())
    @wording.add_lapses(
      edit gaps.texts.bytes,
      requirement,
      own,
      (edit out) => @add_person(edit out, at),
    )
    gaps.texts.end_label()
    first = n + 1
  }
}

// A group's gaps. They're found a requirement at a time but written a person at a time, so each
// person in turn has a place in `text_numbers` for each requirement that they miss.
type Gaps {
  // What's written for each gap. The requirements' "not held" lines come first, and are shared.
  texts: Labels,
  // Which of `texts` is in each place.
  text_numbers: List<u32>,
  // The place for each person's next gap.
  next_place: List<u32>,
}

inline fn Gaps.new(group: Group) -> Gaps {
  var next_place = List.filled(group.slots.size * 64, u32(0)), places: Size = 0
  bitmaps.each_slot(group.slots, at => {
    next_place[at] = u32(places)
    places += group.misses
  })

  Gaps { texts: copy group.wording.not_held, text_numbers: List.filled(places, u32(0)), next_place }
}

inline fn Gaps.give(edit self, at: Size, text_number: Size) {
  @text_numbers[@next_place[at]] = u32(text_number)
  @next_place[at] += 1
}

// Returns the numbers of a person's texts. They have to fill just their own places, so no method's
// word is taken for how many gaps a person has.
inline fn Gaps.of_person(self, at: Size, first_place: Size, misses: Size) -> [u32] {
  if @next_place[at] != first_place + misses { panic("a method miscounted someone's gaps") }
  @text_numbers[first_place..first_place + misses]
}
