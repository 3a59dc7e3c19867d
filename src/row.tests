fn row_of(readings: [Reading]) -> Row {
  band = Band { low: 0, high: 1000, channels: readings.size }
  Row.new(Tuning { number: 1, band }, 0, readings)
}

test "a total leaves out flagged readings" {
  row = row_of([
    Reading { power: 3, is_flagged: false },
    Reading { power: 900, is_flagged: true },
    Reading { power: 0, is_flagged: false },
    Reading { power: 5, is_flagged: false },
  ])

  expect row.total(0, 4) == Total { sum: 8, count: 3 }
  expect row.total(1, 2) == Total { sum: 0, count: 0 }
  expect row.total(1, 3) == Total { sum: 0, count: 1 }
}

test "the loudest and widest row is summed exactly" {
  row = row_of(List.filled(65_536, Reading { power: 0xffff_ffff, is_flagged: false }))
  expect row.total(0, 65_536) == Total { sum: 0xffff_ffff_0000, count: 65_536 }
}
