const four_channels: Tuning = Tuning { number: 1, band: Band { low: 100, high: 140, channels: 4 } }

// A negative number stands for a flagged reading of that size.
fn sweep_of(tuning: Tuning, number: Size, powers: [Int]) -> Row {
  Row.new(tuning, number, powers.map(power => Reading {
    power: u32(power.abs()),
    is_flagged: power < 0,
  }))
}

fn Slice.pairs(self) -> List<(Int, Int)> {
  @totals.map(total => (Int(total.sum), Int(total.count)))
}

test "each slice combines its own sweeps, and leaves out flagged readings" {
  request = Request { low: 100, high: 140, width: 20, sweeps: 2 }
  var accumulator = Accumulator.new(request, four_channels, 7)
  expect accumulator.add(sweep_of(four_channels, 7, [1, 2, -900, 4]), none, proof_only([])) is none
  first = accumulator.add(sweep_of(four_channels, 8, [10, 20, 30, 40]), none, proof_only([]))
    else panic("no slice")
  expect first.first_sweep == 7 and first.pairs() == [(33, 4), (74, 3)]

  expect accumulator.add(sweep_of(four_channels, 9, [-1, -1, 0, 5]), none, proof_only([])) is none
  second = accumulator.add(sweep_of(four_channels, 10, [-1, -1, 0, 6]), none, proof_only([]))
    else panic("no slice")
  expect second.first_sweep == 9 and second.pairs() == [(0, 0), (11, 4)]
}

test "a channel goes whole to the value that its middle falls in" {
  request = Request { low: 106, high: 136, width: 15, sweeps: 1 }
  var accumulator = Accumulator.new(request, four_channels, 0)
  expect accumulator.add(sweep_of(four_channels, 0, [1, 2, 4, 8]), none, proof_only([]))?.pairs()
    == [(2, 1), (12, 2)]
}
