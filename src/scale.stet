// The chart's vertical scale, with ticks at round numbers.
import ./fraction { Fraction }
import ./statistics

const most_intervals = 8

pub type Scale { bottom: Fraction, top: Fraction, interval: Fraction }

pub data Tick { value: Fraction, label: Text }

// Every value lies strictly inside the scale, so that no dot sits on the frame.
pub fn Scale.around(values: [Fraction]) -> Scale {
  (lowest, highest) = statistics.extremes(values)
  span = if lowest == highest { fraction.whole(1) } else { highest.sub(lowest) }
  interval = round_up(span.over(most_intervals))
  headroom = span.over(25)
  Scale {
    bottom: lowest.sub(headroom).div(interval).floor().mul(interval),
    top: highest.add(headroom).div(interval).floor().mul(interval).add(interval),
    interval,
  }
}

// Rounds up to 1, 2 or 5 times a power of ten.
fn round_up(size: Fraction) -> Fraction {
  power = fraction.power_of_ten(size.order_of_magnitude())
  for factor in [1, 2, 5] {
    if not size.exceeds(power.times(factor)) { return power.times(factor) }
  }

  power.times(10)
}

// Returns the nearest value that's on the scale.
pub fn Scale.nearest(self, value: Fraction) -> Fraction { value.at_least(@bottom).at_most(@top) }

// Returns 0 at the bottom of the scale, and 1 at the top.
pub fn Scale.position(self, value: Fraction) -> F64 {
  value.sub(@bottom).div(@top.sub(@bottom)).to_float() else panic("the value is on the scale")
}

pub fn Scale.ticks(self) -> List<Tick> {
  var ticks = List<Tick>(), value = @bottom
  while not value.exceeds(@top) {
    ticks.push(Tick { value, label: value.to_fixed(@interval.places_for(1)) })
    value = value.add(@interval)
  }

  ticks
}
