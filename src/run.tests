import ./row { Reading }
import ./spectrum { Band }

const three_channels: Tuning = Tuning { number: 1, band: Band { low: 0, high: 30, channels: 3 } }

// A negative number stands for a flagged reading of that size.
fn Run.add_powers(edit self, powers: [Int]) {
  readings = powers.map(power => Reading { power: u32(power.abs()), is_flagged: power < 0 })
  @add(Row.new(three_channels, @next_reference, readings))
}

test "a run adds up the clean readings of all its references" {
  var run = Run.new(three_channels, 7, 0)
  run.add_powers([1, -900, 4])
  run.add_powers([10, -900, -900])
  expect run.first == 7 and run.counted == 2 and run.next_reference == 9
  expect run.total(0, 3) == Total { sum: 15, count: 3 }
  expect run.total(1, 2) == Total { sum: 0, count: 0 }
  expect run.total(1, 3) == Total { sum: 4, count: 1 }
}

test "only the first 65,535 references of a run count, though the rest are numbered" {
  var run = Run.new(three_channels, 0, 0)
  for _ in 0..65_535 { run.add_powers([0xffff_ffff; 3]) }
  for _ in 0..2 { run.add_powers([1; 3]) }
  expect run.counted == 65_535 and run.next_reference == 65_537
  expect run.total(0, 3) == Total { sum: 3 * 65_535 * 0xffff_ffff, count: 3 * 65_535 }
}
