// Leaves those who are away out of a berth's answer. That's done once a method has run, so it's the
// same for all of them.
part of executor

// The person is signed on to another berth, which shares a day with this one.
spec fn is_away(signed_on: [ShardSignon], slot: Int, berth: Berth) -> Bool {
  any one in signed_on {
    one.slot == slot and one.berth != berth.id and spans.share_a_day(one.voyage, berth.voyage)
  }
}

// Finds who to list for a berth. `signed_on` has the sign-ons of the shard's people.
fn Executor.offer(edit self, inquiry: Inquiry, allowed: Size, signed_on: [ShardSignon]) -> Finding {
  claim if succeeds {
    result.tiers.size == min(allowed, inquiry.by_rarity.size) + 1
  }

  // Nobody is offered who is away, whatever the index says.
  claim if succeeds {
    every tier in result.tiers {
      every slot: Int {
        if is_in(tier.slots, slot) { not is_away(signed_on, slot, inquiry.berth) }
      }
    }
  }

  // Nobody else is left out.
  claim every index: List<Cover> {
    if succeeds and @has_read_from(index) {
      every n in 0..result.tiers.size {
        every slot: Int {
          is_in(result.tiers[n].slots, slot)
            == (0 <= slot < @shard.people
              and miss_count(index, inquiry.by_rarity, slot, inquiry.berth.voyage) == n
              and not is_away(signed_on, slot, inquiry.berth))
        }
      }
    }
  }

  found = @find(inquiry, allowed)
  if signed_on.is_empty() { return found }
  away = away_from(inquiry.berth, signed_on, @shard.people)
  tiers = found.tiers.map(tier => tier.without(away))
  left_out = found.tiers.sum(tier => tier.count) - tiers.sum(tier => tier.count)
  Finding { tiers, pages_read: found.pages_read, away: left_out }
}

fn away_from(berth: Berth, signed_on: [ShardSignon], people: Size) -> Slots {
  claim every slot: Int { is_in(result, slot) == is_away(signed_on, slot, berth) }

  var away = bitmaps.no_slots(people)
  for one in signed_on {
    if one.voyage.overlaps(berth.voyage) and one.berth != berth.id {
      bitmaps.add(edit away, one.slot)
    }
  }

  away
}

fn Tier.without(self, unwanted: [u64]) -> Tier {
  claim every slot: Int {
    is_in(result.slots, slot) == (is_in(@slots, slot) and not is_in(unwanted, slot))
  }

  var slots = copy @slots
  if not slots.is_empty() { bitmaps.remove_all(edit slots, unwanted) }
  Tier.of(slots)
}
