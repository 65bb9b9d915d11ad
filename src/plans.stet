// Chooses how to answer one berth, from how many people hold each of its certificates.

pub type Method = counting | bitmaps | probing

type BerthCount = Size where it >= 1

// A requirement. `sharers` is how many of the berths that were asked about have it on this voyage.
pub data Need { kind: Text, holders: Size, sharers: BerthCount = 1 }

// There's no method if so much may be missing that everyone is in the answer.
pub type Plan { pub readonly method: Method?, pub readonly needs: List<Need> }
  // The rarest requirement comes first, and so on.
  claim every later in 0..@needs.size {
    every earlier in 0..later { @needs[earlier].holders <= @needs[later].holders }
  }

pub fn plan(needs: [Need], people: Size, allowed: Size, forced: Method? = none) -> Plan {
  claim is_permutation(result.needs, needs)
  claim (result.method is none) == (needs.size <= allowed)

  in_order = needs.sorted_by(need => need.holders)
  if needs.size <= allowed { return Plan { method: none, needs: in_order } }
  Plan { method: forced else cheapest(in_order, people, allowed), needs: in_order }
}

fn cheapest(needs: [Need], people: Size, allowed: Size) -> Method {
  Method.all.min_by(method => cost(method, needs, people, allowed)) else panic("there are methods")
}

// Estimates a method's time, in about nanoseconds.
fn cost(method: Method, needs: [Need], people: Size, allowed: Size) -> F64 {
  steps = F64(needs.size)
  match method {
    // It visits every holder, and nobody else.
    :counting => 6.0 * F64(needs.sum(need => need.holders))

    // Berths on one voyage share their bitmaps, but each goes through every word of them.
    :bitmaps => {
      words = F64(people.ceil_div(64))
      0.5 * F64(needs.sum(need => need.holders / need.sharers))
        + 0.3 * steps * words * F64(2 * allowed + 2)
    }

    // It never looks at more than the holders of the rarest few.
    :probing => 12.0 * steps * F64(needs[..allowed + 1].sum(need => need.holders))
  }
}
