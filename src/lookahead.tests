// Two landings that can be traded for one extra lap each, and a third that can only be left.
fn swaps_with(extra: Swap) -> List<List<Swap>> {
  [
    [Swap { landing: 0, extra_laps: 0 }, Swap { landing: 1, extra_laps: 1 }],
    [Swap { landing: 0, extra_laps: 1 }, extra],
    [Swap { landing: 2, extra_laps: 0 }, Swap { landing: 0, extra_laps: 4 }],
  ]
}

test "a stride fits the swaps that it was found for, but not one that would break it" {
  swaps = swaps_with(Swap { landing: 1, extra_laps: 0 })
  stride = longest_stride(swaps) else panic("no stride was found")
  expect stride.laps == 2 and stride.fits(swaps)

  odd_cycle =
    swaps_with(each(Swap { landing: 1, extra_laps: 1 }, Swap { landing: 2, extra_laps: 0 }))
  expect not stride.fits(odd_cycle) and longest_stride(odd_cycle) is none
}
