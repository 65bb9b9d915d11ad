// Who is signed on to which berth.
import bytes { Bytes }
import ./page_file { PageFile }
import ./refusals { Refused }
import ./spans { Span, share_a_day }
import ./tables { Column, Table }

// A query reads each shard's sign-ons by themselves, so a page shouldn't have many of another's.
const page_rows = 64

// A sign-on as it's stored, under its seafarer's id. It repeats the berth's voyage, so that a query
// can tell who is away without reading every berth.
pub data StoredSignon { berth: Text, voyage: Span }

pub StoredSignon is Ordered
pub StoredSignon is Bytes
pub StoredSignon is Column

pub data Signon { seafarer: Text, berth: Text, voyage: Span }

// Two sign-ons that can't both stand.
pub type Clash = two_people(Signon, Signon) | two_berths(Signon, Signon)

pub fn Clash.reason(self) -> Text {
  match self {
    :two_people(a, b) => "berth {a.berth} can't have both {a.seafarer} and {b.seafarer}"
    :two_berths(a, b) => "{a.seafarer} can't be in both {a.berth} and {b.berth}, which share a day"
  }
}

pub spec fn has_one_to_a_berth(all: [Signon]) -> Bool {
  every a in all {
    every b in all {
      if a != b { a.berth != b.berth }
    }
  }
}

pub spec fn has_nobody_in_two_places(all: [Signon]) -> Bool {
  every a in all {
    every b in all {
      if a != b and a.seafarer == b.seafarer { not share_a_day(a.voyage, b.voyage) }
    }
  }
}

pub fn first_clash(all: [Signon]) -> Clash? {
  claim (result is none) == (has_one_to_a_berth(all) and has_nobody_in_two_places(all))

  two_people(all) else two_berths(all)
}

fn two_people(all: [Signon]) -> Clash? {
  claim (result is none) == has_one_to_a_berth(all)

  var filled = Map<Text, Signon>()
  for at, signon in all {
    invariant every berth, other in filled { other.berth == berth and all.has(other) }
    invariant every done in all[..at] { filled.get(done.berth) == done }

    if filled.get(signon.berth) is some(other) and other != signon {
      return :two_people(other, signon)
    }

    filled[signon.berth] = signon
  }

  none
}

// In order of first day, a voyage that shares a day with any earlier one does with the latest.
fn two_berths(all: [Signon]) -> Clash? {
  claim (result is none) == has_nobody_in_two_places(all)

  var latest = Map<Text, Signon>()
  in_order = all.sorted_by(signon => signon.voyage.from)
  for at, signon in in_order {
    invariant has_nobody_in_two_places(in_order[..at])
    invariant every id, other in latest { other.seafarer == id and in_order[..at].has(other) }
    invariant every done in in_order[..at] {
      latest.get(done.seafarer) is some(last)
        and (done == last or done.voyage.until < last.voyage.from)
    }

    if latest.get(signon.seafarer) is some(other)
        and other != signon
        and other.voyage.overlaps(signon.voyage) {
      return :two_berths(other, signon)
    }

    latest[signon.seafarer] = signon
  }

  none
}

// Returns them in order of seafarer, and then of berth.
pub fn read(stored: Table<Text, StoredSignon>, file: PageFile) -> List<Signon> {
  var all = List<Signon>()
  stored.each_row(file, (seafarer, signon) => {
    all.push(Signon { seafarer, berth: signon.berth, voyage: signon.voyage })
  })

  all
}

// Replaces all that's stored with these, which are in the order that `read` returns. Only the pages
// that differ are written.
pub fn write(edit stored: Table<Text, StoredSignon>, edit file: PageFile, all: [Signon]) {
  proved require has_one_to_a_berth(all) and has_nobody_in_two_places(all)

  var people = all.map(signon => signon.seafarer)
  stored.each_row(file, (seafarer, _) => people.push(seafarer))
  people.sort()
  people.dedup()
  write_for(edit stored, edit file, people, all)
}

// Gives `duplicate`'s sign-ons to `keep`, who has to be someone else. Every berth keeps one person,
// so nobody else's sign-ons need to be read.
pub fn merge(
  edit stored: Table<Text, StoredSignon>,
  edit file: PageFile,
  keep: Text,
  duplicate: Text,
) {
  people = [keep, duplicate].sorted()
  var theirs = List<Signon>(), reader = stored.reader()
  reader.look_up(
    file,
    people,
    (at, saved) => for signon in saved {
      theirs.push(Signon { seafarer: people[at], berth: signon.berth, voyage: signon.voyage })
    },
  )

  write_for(edit stored, edit file, people, given_to(keep, theirs))
}

spec fn as_if_of(seafarer: Text, all: [Signon]) -> [Signon] {
  all.map(signon => Signon { seafarer, berth: signon.berth, voyage: signon.voyage })
}

// Returns the sign-ons as one person's, in order of berth, and refuses any two that share a day.
fn given_to(keep: Text, theirs: [Signon]) -> List<Signon> {
  // None is lost or made up, and each keeps its berth and its voyage.
  claim if succeeds { is_permutation(result, as_if_of(keep, theirs)) }

  // They're refused only if they'd be a double booking.
  claim succeeds
    == (has_one_to_a_berth(as_if_of(keep, theirs))
      and has_nobody_in_two_places(as_if_of(keep, theirs)))

  // They make no double booking with other people's sign-ons, though those aren't checked again.
  claim every others: List<Signon> {
    if succeeds
        and (every other in others { other.seafarer != keep and not theirs.has(other) })
        and has_one_to_a_berth(others + theirs)
        and has_nobody_in_two_places(others) {
      has_one_to_a_berth(others + result) and has_nobody_in_two_places(others + result)
    }
  }

  all = theirs.map(signon => Signon { ..signon, seafarer: keep }).sorted_by(it => it.berth[..])
  if first_clash(all) is some(clash) { fail Refused { reason: clash.reason() } }
  all
}

// Replaces the sign-ons of these people, who are in order. `all` has only theirs.
fn write_for(
  edit stored: Table<Text, StoredSignon>,
  edit file: PageFile,
  people: [Text],
  all: [Signon],
) {
  proved require has_one_to_a_berth(all) and has_nobody_in_two_places(all)

  var next: Size = 0
  stored.update(edit file, people, page_rows, (at, edit saved) => {
    saved.clear()
    while all.get(next) is some(signon) and signon.seafarer == people[at] {
      saved.push(StoredSignon { berth: signon.berth, voyage: signon.voyage })
      next += 1
    }
  })
}
