const house = Limits { target: -23, tolerance: 1, peak_ceiling: -1 }

fn measured(loudness: Level, true_peak: Level = -6) -> Reading {
  Reading { loudness, loudness_uncertainty: 0.1, true_peak, peak_uncertainty: 0.2 }
}

test "a reading that's exactly on a limit is compliant" {
  expect house.accepts(measured(-24)) and house.accepts(measured(-22, -1))
  expect not house.accepts(measured(-24.01)) and not house.accepts(measured(-21.99))
  expect not house.accepts(measured(-23, -0.99))
}

test "a wider tolerance requeues what could be in the band that it adds" {
  wider = Limits { ..house, tolerance: 2 }  // It adds -21.99 to -21.00.
  expect not measured(-22.1).needs_recheck(house, wider)
  expect measured(-22.09).needs_recheck(house, wider)
  expect measured(-20.9).needs_recheck(house, wider)
  expect not measured(-20.89).needs_recheck(house, wider)
}

test "a lower ceiling requeues by the peak, unless the loudness fails either way" {
  lower = Limits { ..house, peak_ceiling: -2 }
  expect not measured(-23, -2.2).needs_recheck(house, lower)
  expect measured(-23, -2.19).needs_recheck(house, lower)
  expect measured(-23, -0.8).needs_recheck(house, lower)
  expect not measured(-23, -0.79).needs_recheck(house, lower)
  expect not measured(-30, -1.5).needs_recheck(house, lower)
}

test "a distant target leaves alone what fails both ways" {
  streaming = Limits { ..house, target: -16 }
  expect measured(-23).needs_recheck(house, streaming)
  expect measured(-16).needs_recheck(house, streaming)
  expect not measured(-19.5).needs_recheck(house, streaming)
  expect not measured(-23, 0).needs_recheck(house, streaming)
}
