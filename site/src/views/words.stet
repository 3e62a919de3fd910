// How water, lengths and times are written.
import ../rules/curve { Step, time_of }
import ../rules/design { Factor }
import ../rules/morning { clock_text }
import ../rules/units { Unit }

pub fn count_text(count: Int, unit: Unit) -> Text { "{count.with_commas()} {unit.symbol}" }

pub fn volume_text(liters: Int, unit: Unit) -> Text { count_text(unit.nearest(liters), unit) }

pub fn rate_text(liters: Int, unit: Unit) -> Text { "{volume_text(liters, unit)}/min" }

pub fn meters_text(millimeters: Int) -> Text { "{(F64(millimeters) / 1000.0).to_fixed(2)} m" }

pub fn hours_text(from: Step, until: Step) -> Text {
  "from {clock_text(time_of(from))} to {clock_text(time_of(until))}"
}

pub fn times_text(factor: Factor) -> Str {
  ["twice", "three times", "four times", "five times"][factor - 2]
}

expect meters_text(7250) == "7.25 m" and hours_text(1, 12) == "from 6:05 to 7:00"
