import ./stage { ceiling_y }

test "full sacks go left along the belt, and then up in rows of four" {
  belt = Belt { open_sack: 7, ticks_into_change: 200 }
  expect [7, 6, 4].map(sack => belt.place_of(sack))
    == [vec2(0, 168), vec2(-22.5, 168), vec2(-67.5, 168)]
  expect [0, 3].map(sack => belt.place_of(sack)) == [vec2(-135, 139.8), vec2(-67.5, 139.8)]
}

test "no sack jumps when the next one fills" (open_sack: u8) {
  before = Belt { open_sack, ticks_into_change: 200 }
  after = Belt { open_sack: before.open_sack + 1, ticks_into_change: 0 }
  for sack in before.first_in_view()..=before.open_sack {
    expect before.place_of(sack) == after.place_of(sack)
  }
}

test "no two sacks overlap" (open_sack: u8, ticks: u8) {
  belt = Belt { open_sack, ticks_into_change: F32(ticks) }
  for later in belt.first_in_view()..=belt.open_sack {
    for earlier in belt.first_in_view()..later {
      apart = (belt.place_of(later) - belt.place_of(earlier)).abs()
      expect apart.x > 22 or apart.y > 28
    }
  }
}

test "a sack is in view while it's under the ceiling, and not once it has stopped above it" {
  for open_sack in 0..50 {
    for ticks in 0..=120 {
      belt = Belt { open_sack, ticks_into_change: F32(ticks) }
      for sack in 0..=open_sack {
        (is_in_view, is_under) = (sack >= belt.first_in_view(), belt.place_of(sack).y > ceiling_y)
        expect is_in_view == is_under or (is_in_view and belt.hoist_lag() > 0)
      }
    }
  }
}
