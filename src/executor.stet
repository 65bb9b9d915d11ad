// Answers a question about any number of berths. They share each page that's read, and those on
// the same voyage share their bitmaps too.
import bitset { BitSet }
import ./database { Database, unknown_holder }
import ./division { Counters }
import ./plans { Method, Need, Plan }
import ./schema { Seafarer }
import ./spans { Span }
import ./tables { Reader, Table }

// With no berths, it's about all of them. `allowed` is how many requirements a person may miss.
pub data Question { berths: List<Text>, allowed: Size, method: Method? }

// `is_held` is false if the person has neither this kind nor a substitute, for any dates.
pub data Gap { kind: Text, is_held: Bool, lapses: List<Span> }

pub data Match { seafarer: Seafarer, gaps: List<Gap> }

pub data Berth { id: Text, voyage: Span, kinds: List<Text> }

// Matches are in order of how many gaps they have, and then by id. `pages_read` is how many
// pages of the index the method needed that no earlier berth had.
pub data Answer { berth: Berth, plan: Plan, pages_read: Size, matches: List<Match> }

type Executor {
  database: read Database,
  people: Size,
  seafarers: Reader<u32, Seafarer>,
  covers: Map<Text, Reader<u32, Span>> = Map(),
  bitmaps: Map<Text, Frozen<BitSet>> = Map(),  // These are for the current voyage.
  counters: Counters? = none,
}

// Reports on each berth, in order of their voyages.
pub fn run<E>(database: Database, question: Question, report: fn(Answer) fails E) {
  var executor = Executor {
    database,
    people: database.schema.next_number,
    seafarers: database.schema.seafarers.reader(),
  }

  for together in chosen_berths(database, question.berths).chunks_by(berth => berth.voyage) {
    executor.bitmaps.clear()
    var sharers = Map<Text, Int>()
    for berth in together {
      for kind in berth.kinds { sharers.increment(kind) }
    }

    for berth in together {
      needs = berth.kinds.map(kind => {
        holders = database.schema.covers.get(kind)?.key_count() else 0
        Need { kind, holders, sharers: sharers[kind] }
      })

      plan = plans.plan(needs, executor.people, question.allowed, question.method)
      read_before = executor.pages_read(berth.kinds)
      numbers = executor.shortlist(plan, berth.voyage, question.allowed)
      pages_read = executor.pages_read(berth.kinds) - read_before
      matches = executor.name_gaps(berth, numbers)
      if matches.any(found => found.gaps.size > question.allowed) {
        panic("a method let too many in")
      }

      report(Answer { berth, plan, pages_read, matches })
    }
  }
}

fn chosen_berths(database: Database, asked: [Text]) -> List<Berth> {
  var ids = asked.sorted()
  ids.dedup()
  if asked.is_empty() {
    database.schema.berths.each_row(database.file, (id, _) => ids.push(id))
  }

  voyages = database.voyages_of(ids)
  var berths = List<Berth>(), requirements = database.schema.requirements.reader()
  requirements.look_up(database.file, ids, (at, kinds) => {
    berths.push(Berth { id: ids[at], voyage: voyages[at], kinds: copy kinds })
  })

  berths.sorted_by(berth => berth.voyage)
}

// Returns the numbers of the people who miss at most `allowed` requirements, in order.
fn Executor.shortlist(edit self, plan: Plan, voyage: Span, allowed: Size) -> List<u32> {
  match plan.method {
    none => {
      var everyone = List<u32>()
      @seafarers.each_page(@database.file, rows => everyone.extend(rows.keys))
      everyone
    }
    some(:counting) => {
      groups = plan.needs.map(need => @covered(need.kind, voyage))
      var counters = @counters.take() else Counters.new(@people)
      found = counters.by_counting(groups, allowed)
      @counters = counters
      found
    }
    some(:bitmaps) => {
      groups = plan.needs.map(need => @bitmap(need.kind, voyage))
      division.by_bitmaps(groups, @people, allowed).map(number => u32(number))
    }
    some(:probing) => {
      rarest = plan.needs[..allowed + 1].map(need => @covered(need.kind, voyage))
      division.by_probing(rarest, plan.needs.size, (at, candidates) => {
        var answers = List<Bool>()
        @look_up(
          plan.needs[at].kind,
          candidates,
          (_, runs) => answers.push(spans.covers(runs, voyage)),
        )
        answers
      })
    }
  }
}

// Looks up every requirement again for each person, so no method's word is taken for a match.
fn Executor.name_gaps(edit self, berth: Berth, numbers: [u32]) -> List<Match> {
  var matches = List<Match>()
  @seafarers.look_up(@database.file, numbers, (_, rows) => {
    matches.push(Match { seafarer: rows.first() else fail unknown_holder(), gaps: [] })
  })

  for kind in berth.kinds {
    @look_up(kind, numbers, (at, runs) => if not spans.covers(runs, berth.voyage) {
      lapses = spans.uncovered(runs, berth.voyage)
      matches[at].gaps.push(Gap { kind, is_held: not runs.is_empty(), lapses })
    })
  }

  matches.sort_by(found => (found.gaps.size, found.seafarer.id[..]))
  matches
}

// Returns everyone who is covered for the whole voyage, in order.
fn Executor.covered(edit self, kind: Str, voyage: Span) -> List<u32> {
  var numbers = List<u32>()
  @open(kind)
  @covers[kind].each_page(@database.file, rows => {
    // Storing every key and keeping only some avoids a branch that can't be predicted.
    var kept = numbers.size
    numbers.grow_by(rows.keys.size, 0)
    for at, run in rows.values {
      numbers[kept] = rows.keys[at]
      kept += Int(run.contains(voyage))
    }

    numbers.truncate(kept)
  })

  numbers
}

fn Executor.bitmap(edit self, kind: Str, voyage: Span) -> Frozen<BitSet> {
  if not @bitmaps.has(kind) {
    var words = List.filled(@people.ceil_div(64), u64(0))
    @open(kind)
    @covers[kind].each_page(
      @database.file,
      rows => for at, number in rows.keys {
        words[number / 64] |= u64(rows.values[at].contains(voyage)) << (number % 64)
      },
    )

    @bitmaps[kind] = Frozen.of(BitSet.of_words(words))
  }

  @bitmaps[kind]
}

fn Executor.look_up(edit self, kind: Str, numbers: [u32], visit: fn(Int, [Span])) {
  @open(kind)
  @covers[kind].look_up(@database.file, numbers, visit)
}

fn Executor.pages_read(self, kinds: [Text]) -> Size {
  kinds.sum(kind => @covers.get(kind)?.pages_read else 0)
}

// A kind that nobody holds has no index, and reads as an empty one.
fn Executor.open(edit self, kind: Str) {
  if @covers.has(kind) { return }
  @covers[kind] = (@database.schema.covers.get(kind) else Table<u32, Span>.new()).reader()
}
