// A chart's vertical axis, which has round numbers on it and always includes zero.

pub data Axis { low: Int, high: Int, step: Int }

const most_steps = 4

pub fn Axis.new(values: [Int]) -> Axis {
  low = min(0, values.min() else 0)
  high = max(most_steps, values.max() else 0)
  step = round_step((high - low).ceil_div(most_steps))
  Axis { low: low.floor_div(step) * step, high: high.ceil_div(step) * step, step }
}

// The first of 1, 2, 5, 10, 20, 50 and so on that's at least this large.
fn round_step(least: Int) -> Int {
  var power = 1
  loop {
    for digit in [1, 2, 5] {
      if digit * power >= least { return digit * power }
    }

    power *= 10
  }
}

pub fn Axis.ticks(self) -> List<Int> {
  List.filled_by((@high - @low) / @step + 1, at => @low + at * @step)
}

pub fn Axis.percent_up(self, value: Int) -> F64 { 100.0 * F64(value - @low) / F64(@high - @low) }

expect Axis([]).ticks() == [0, 1, 2, 3, 4]
expect Axis([300, 1977]).ticks() == [0, 500, 1000, 1500, 2000]
expect Axis([-120, 610]).ticks() == [-200, 0, 200, 400, 600, 800]

test "every value fits on the axis" (values: List<i32>) {
  axis = Axis(values.map(value => Int(value)))
  expect values.all(value => 0.0 <= axis.percent_up(value) <= 100.0) and axis.ticks().size <= 7
}
