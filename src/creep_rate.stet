// Finds the window of qualified time in which a specimen crept most slowly. The sums are exact, so
// a tie is a tie, and no stretch that a sensor can send overflows them.
import big { Integer }
import bytes { Bytes }
import ./program { GaugeLength }
import ./protocol { Millimeters }

// What a least-squares fit needs, with times in microseconds and stretches in millionths of a
// millimeter. The clock runs throughout a window, so its qualified time serves as the time.
data Window {
  from: Duration,
  count: Integer = Integer.from_int(0),
  times: Integer = Integer.from_int(0),
  stretches: Integer = Integer.from_int(0),
  times_squared: Integer = Integer.from_int(0),
  products: Integer = Integer.from_int(0),
}

// A whole window, whose slope in those units is `rise` over `run`. `run` is above 0, since a window
// has readings at two times or more.
pub data Slope { from: Duration, to: Duration, rise: Integer, run: Integer }

pub type CreepRate { window: Window? = none, pub readonly minimum: Slope? = none }

// A restart is a pause.
pub CreepRate is Bytes { skip window }

pub fn CreepRate.new() -> CreepRate { CreepRate {} }

pub fn CreepRate.pause(edit self) { @window = none }

// Takes in a fresh reading that has left the clock running.
pub fn CreepRate.note(edit self, qualified: Duration, stretch: Millimeters, rate_over: Duration) {
  if edit @window is some(window) {
    window.add(qualified, stretch)
    if qualified - window.from < rate_over { return }
    slope = window.slope(to: qualified)
    if @minimum.map(lowest => slope.is_below(lowest)) else true { @minimum = slope }
  }

  var next = Window { from: qualified }
  next.add(qualified, stretch)
  @window = next
}

fn Window.add(edit self, qualified: Duration, stretch: Millimeters) {
  time = Integer.from_int(qualified.micros())
  @count = @count.add_int(1)
  @times = @times.add(time)
  @stretches = @stretches.add_int(stretch.units)
  @times_squared = @times_squared.add(time.mul(time))
  @products = @products.add(time.mul_int(stretch.units))
}

fn Window.slope(self, to: Duration) -> Slope {
  Slope {
    from: @from,
    to,
    rise: @count.mul(@products).sub(@times.mul(@stretches)),
    run: @count.mul(@times_squared).sub(@times.mul(@times)),
  }
}

fn Slope.is_below(self, other: Slope) -> Bool {
  @rise.mul(other.run).compare(other.rise.mul(@run)) < 0
}

// Returns it as a numerator and a denominator. A slope of 1 is 3,600 mm an hour, which is
// 360,000,000% of a thousandth of a millimeter.
pub fn Slope.percent_per_hour(self, length: GaugeLength) -> (Integer, Integer) {
  (@rise.mul_int(360_000_000), @run.mul_int(length.units))
}
