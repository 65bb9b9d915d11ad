fn needs_with(holders: [Size], sharers: BerthCount = 1) -> List<Need> {
  holders.map(count => Need { kind: "held by {count}", holders: count, sharers })
}

fn method_for(holders: [Size], allowed: Size) -> Method? {
  plan(needs_with(holders), 1_000_000, allowed).method
}

test "one rare certificate among common ones is probed from" {
  chosen = plan(needs_with([900_000, 500, 600_000]), 1_000_000, 0)
  expect chosen.method == :probing
  expect chosen.needs.map(need => need.holders) == [500, 600_000, 900_000]
}

test "a rare certificate is no help if it may be the missing one" {
  expect method_for([900_000, 500, 600_000], 1) == :bitmaps
}

test "common certificates use bitmaps" {
  expect method_for([900_000, 700_000, 600_000], 0) == :bitmaps
}

test "certificates that are all rare are counted" {
  expect method_for([900, 700, 600], 1) == :counting
}

test "bitmaps are worth more when berths share them" {
  holders: List<Size> = [900_000, 20_000, 600_000]
  expect plan(needs_with(holders), 1_000_000, 0).method == :probing
  expect plan(needs_with(holders, sharers: 10), 1_000_000, 0).method == :bitmaps
}

test "no method is needed when everything may be missing" {
  expect method_for([], 0) is none and method_for([5, 6], 2) is none
}
