test "a channel whose middle is on a boundary belongs above it" {
  band = Band { low: 100, high: 140, channels: 4 }
  expect [100, 105, 106, 135, 136, 140].map(hz => band.channels_below(hz)) == [0, 0, 1, 3, 4, 4]
}

test "channels needn't be a whole number of hertz wide" {
  // These are 2,343.75 Hz wide, so the first two middles are at 1,171.875 and 3,515.625 Hz.
  band = Band { low: 0, high: 2_400_000, channels: 1024 }
  expect [1171, 1172, 3515, 3516].map(hz => band.channels_below(hz)) == [0, 1, 1, 2]
}

test "the widest band doesn't overflow" {
  band = Band { low: 0, high: 3_000_000_000_000, channels: 65_536 }
  expect band.channels_below(band.high) == 65_536
}
