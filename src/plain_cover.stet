// A slow, plain model of one person's cover, which the index is checked against. `verify` and the
// tests run it, and queries never do: their code and proofs are in lapses.stet and its parts. Keep
// the two apart, so that one slip can't change both.
import ./spans { Span, are_apart, has_day }

// Joins duplicates, overlaps and back-to-back renewals into unbroken runs of cover.
pub fn join(certificates: [Span]) -> List<Span> {
  claim are_apart(result)
  claim every day: Int { has_day(result, day) == has_day(certificates, day) }

  in_order = certificates.sorted_by(span => span.from)
  var runs = List<Span>()
  for at, span in in_order {
    invariant every run in runs {
      every later in in_order[at..] { run.from <= later.from }
    }

    invariant every day: Int { has_day(runs, day) == has_day(in_order[..at], day) }

    if runs.last() is some(last) and span.from <= last.until + 1 {
      runs[runs.size - 1] = Span { from: last.from, until: max(last.until, span.until) }
    } else {
      runs.push(span)
    }
  }

  runs
}

// Tells whether runs that `join` made cover the whole voyage.
pub fn covers(runs: [Span], voyage: Span) -> Bool {
  claim if are_apart(runs) {
    result == every day in Int(voyage.from)..=Int(voyage.until) { has_day(runs, day) }
  }

  proof if are_apart(runs) { some_day_is_free(runs, voyage) }
  runs.any(run => run.contains(voyage))
}

// If no one run spans the voyage, then its first day is free, or the day after that day's run is.
proof fn some_day_is_free(runs: [Span], voyage: Span) {
  require are_apart(runs)
  claim runs.any(run => run.contains(voyage))
    or any day in Int(voyage.from)..=Int(voyage.until) { not has_day(runs, day) }

  if runs.find_where(run => run.from <= voyage.from <= run.until) is some(at) {
    prove not has_day(runs, runs[at].until + 1)
  } else {
    prove not has_day(runs, voyage.from)
  }
}

// Returns the parts of the voyage that runs from `join` leave uncovered.
pub fn uncovered(runs: [Span], voyage: Span) -> List<Span> {
  // The lapses are in order, and none is cut in two.
  claim are_apart(result)
  claim if are_apart(runs) {
    every day: Int {
      has_day(result, day) == (voyage.from <= day <= voyage.until and not has_day(runs, day))
    }
  }

  var lapses = List<Span>(), next = voyage.from
  for run in runs {
    // The days before `next` are settled.
    invariant voyage.from <= next <= voyage.until

    // A covered day comes between the last lapse and any later one.
    invariant are_apart(lapses) and every lapse in lapses { lapse.until + 1 < next }

    // Of the settled days, the lapses have those that no run has.
    invariant if are_apart(runs) {
      every day: Int {
        has_day(lapses, day) == (voyage.from <= day < next and not has_day(runs, day))
      }
    }

    if run.from > voyage.until { break }
    if run.until < next { continue }
    if run.from > next { lapses.push(Span { from: next, until: run.from - 1 }) }
    if run.until >= voyage.until { return lapses }
    next = run.until + 1
  }

  lapses.push(Span { from: next, until: voyage.until })
  lapses
}

// The model passes a person exactly if some certificate of theirs is valid on each day at sea. For
// queries, see `qualified_means_covered_every_day` in methods.stet.
pub proof fn passes_only_with_cover_every_day(certificates: [Span], voyage: Span) {
  claim covers(join(certificates), voyage)
    == every day in Int(voyage.from)..=Int(voyage.until) { has_day(certificates, day) }
}
