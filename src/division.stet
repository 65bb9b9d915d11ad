// Three ways to find who is in every one of some groups, or in all but `allowed` of them. Counting
// and probing return the people's numbers in order. They need more groups than `allowed`, since
// otherwise the answer is everyone, including those who are in no group.
import ./bitmaps { Slots, is_in, is_listed }

// A count is stale if `last_group` is from before the current call.
data Tally { last_group: u32 = 0, count: u32 = 0 }

// A counter for each person. They never need clearing, so a call's cost depends only on its groups.
pub type Counters { tallies: List<Tally>, groups_seen: u32 = 0 }
  claim every tally in @tallies { tally.last_group <= @groups_seen }

pub fn Counters.new(people: Size) -> Counters {
  Counters { tallies: List.filled(people, Tally {}) }
}

spec fn count_of(tallies: [Tally], stale: Int, person: Int) -> Int {
  if tallies.get(person) is some(tally) and tally.last_group > stale { tally.count } else { 0 }
}

// Counts the groups that each member is in. A group counts once, however often it lists someone.
pub fn Counters.by_counting(edit self, groups: [List<u32>], allowed: Size) -> List<u32> {
  require allowed < groups.size
  claim bitmaps.are_ascending(result)
  claim every person: u32 {
    result.has(person) == (groups.count(group => not group.has(person)) <= allowed)
  }

  (stale, needed) = (@groups_seen, groups.size - allowed)
  var found = List<u32>()
  for done, group in groups {
    invariant every person: u32 {
      count_of(@tallies, stale, person) == groups[..done].count(each => each.has(person))
    }

    invariant every person: u32 {
      found.has(person) == (count_of(@tallies, stale, person) >= needed)
    }

    @groups_seen += 1
    spec before = @tallies
    for at, person in group {
      invariant every other in 0..@tallies.size {
        (@tallies[other].last_group == @groups_seen) == group[..at].any(each => each == other)
      }

      invariant every other: u32 {
        count_of(@tallies, stale, other)
          == count_of(before, stale, other) + Int(group[..at].has(other))
      }

      tally = @tallies[person]
      if tally.last_group == @groups_seen { continue }
      count = if tally.last_group <= stale { 1 } else { tally.count + 1 }
      @tallies[person] = Tally { last_group: @groups_seen, count }
      if count == needed { found.push(person) }
    }
  }

  found.sort_by_int(person => person)
  found
}

// Works on 64 people at a time. Set n of the result has those who miss exactly n groups.
pub fn by_bitmaps(groups: [Frozen<Slots>], people: Size, allowed: Size) -> List<Slots> {
  claim result.size == allowed + 1
  claim every n in 0..allowed + 1 {
    every person: Int {
      is_in(result[n], person)
        == (0 <= person < people and groups.count(group => not is_in(group, person)) == n)
    }
  }

  var sets = missing_at_most(groups, people, allowed)
  spec within = sets
  for missed in reverse 1..allowed + 1 {
    invariant every n in missed..allowed + 1 {
      every person: Int {
        is_in(sets[n], person) == (is_in(within[n], person) and not is_in(within[n - 1], person))
      }
    }

    bitmaps.remove_all(edit sets[missed], sets[missed - 1])
  }

  sets
}

fn missing_at_most(groups: [Frozen<Slots>], people: Size, allowed: Size) -> List<Slots> {
  claim result.size == allowed + 1
  claim every n in 0..allowed + 1 {
    every person: Int {
      is_in(result[n], person)
        == (0 <= person < people and groups.count(group => not is_in(group, person)) <= n)
    }
  }

  var within = List.filled(allowed + 1, bitmaps.all_slots(people))
  for done, group in groups {
    invariant every n in 0..allowed + 1 {
      every person: Int {
        is_in(within[n], person)
          == (0 <= person < people and groups[..done].count(each => not is_in(each, person)) <= n)
      }
    }

    spec before = within
    for missed in reverse 1..allowed + 1 {
      // Going downward leaves each lower set as it was until the one above has read it.
      invariant every n in 0..missed { identical(within[n], before[n]) }
      invariant every n in missed..allowed + 1 {
        every person: Int {
          is_in(within[n], person)
            == ((is_in(before[n], person) and is_in(group, person)) or is_in(before[n - 1], person))
        }
      }

      bitmaps.retain_all(edit within[missed], group)
      bitmaps.add_all(edit within[missed], within[missed - 1])
    }

    bitmaps.retain_all(edit within[0], group)
  }

  within
}

// Probing needs only the first `allowed + 1` groups whole, since anyone who is in none of those has
// missed too many. Each group in turn is then asked about just the people who are still in the
// running. `misses` has how many of the groups that were asked lack each of them.
pub type Probe {
  pub readonly allowed: Size,
  pub readonly candidates: List<u32>,
  pub readonly misses: List<Size>,
}
  claim @misses.size == @candidates.size and bitmaps.are_ascending(@candidates)
  claim every missed in @misses { missed <= @allowed }

pub fn Probe.new(first_groups: [List<u32>]) -> Probe {
  require not first_groups.is_empty()
  claim result.allowed == first_groups.size - 1 and every missed in result.misses { missed == 0 }
  claim every person: Int {
    is_listed(result.candidates, person) == any group in first_groups { is_listed(group, person) }
  }

  var candidates = first_groups.flat_map(group => copy group)
  candidates.sort_by_int(person => person)
  candidates.dedup()
  misses = List<Size>.filled(candidates.size, 0)
  Probe { allowed: first_groups.size - 1, candidates, misses }
}

// Takes one group's answer about each candidate, and drops those who have now missed too many.
pub fn Probe.narrow(edit self, are_members: [Bool]) {
  require are_members.size == @candidates.size
  spec people = old @candidates
  spec missed = old @misses
  claim @allowed == old @allowed
  claim every at in 0..people.size {
    if missed[at] + Int(not are_members[at]) <= @allowed { is_listed(@candidates, people[at]) }
  }

  claim every n in 0..@candidates.size {
    any at in 0..people.size {
      @candidates[n] == people[at] and @misses[n] == missed[at] + Int(not are_members[at])
    }
  }

  var kept: Size = 0
  spec var sources = List<Size>()  // Where each of those who are kept was before.
  for at, is_member in are_members {
    invariant kept <= at
      and sources.size == kept
      and @candidates.size == people.size
      and @misses.size == people.size
    invariant every n in 0..kept {
      sources[n] < at
        and @candidates[n] == people[sources[n]]
        and @misses[n] == missed[sources[n]] + Int(not are_members[sources[n]])
        and @misses[n] <= @allowed
    }

    (@candidates[kept], @misses[kept]) = (@candidates[at], @misses[at] + Int(not is_member))
    spec sources = if @misses[kept] <= @allowed { sources + [at] } else { sources }
    kept += Int(@misses[kept] <= @allowed)
  }

  @candidates.truncate(kept)
  @misses.truncate(kept)
}
