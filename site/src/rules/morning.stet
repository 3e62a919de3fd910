// The morning's clock, and the water that the town draws as it goes by.

const first_hour = 6
pub const length = 4 * 60 * 60

// A time of the morning, in seconds since six o'clock.
pub type Second = Int where 0 <= it <= length

// A flow, in liters a minute.
pub type Rate = Int where 1 <= it <= 1_000_000

pub fn clock_text(time: Second) -> Text {
  minutes = time / 60
  "{first_hour + minutes / 60}:{(minutes % 60).zero_pad(2)}"
}

// A spell during which the town draws `extra` on top of its usual rate.
pub data Rush { from: Second, until: Second, extra: Rate } where from < until

pub data Demand { usual: Rate, rush: Rush? = none }

// The liters a minute that are leaving the tower at `time`.
pub fn Demand.rate_at(self, time: Second) -> Int {
  if @rush is some(rush) and rush.from <= time < rush.until { return @usual + rush.extra }

  @usual
}

// How many times its usual rate the town draws at its busiest.
pub fn Demand.factor(self) -> Int { 1 + (@rush?.extra else 0) / @usual }

// The whole liters that the town has drawn since six o'clock.
pub fn Demand.drawn_by(self, time: Second) -> Int {
  rush = @rush else return @usual * time / 60
  rush_seconds = time.clamp(rush.from, rush.until) - rush.from
  (@usual * time + rush.extra * rush_seconds) / 60
}

pub fn Demand.total(self) -> Int { @drawn_by(length) }

// Every liter that the tower began with is either drawn or still there.
pub type Water { pub readonly start: Int, pub readonly drawn: Int, pub readonly remaining: Int }
  claim @drawn + @remaining == @start
  claim @drawn >= 0 and @remaining >= 0

// A tower begins with just enough for the morning.
pub fn Demand.water_at(self, time: Second) -> Water {
  claim result.start == @total() and result.drawn == @drawn_by(time)
  claim if time == 0 { result.drawn == 0 }
  claim if time == length { result.remaining == 0 }

  (start, drawn) = (@total(), @drawn_by(time))
  Water { start, drawn, remaining: start - drawn }
}

// Water never flows back into the tower, and some leaves it in every minute.
pub proof fn water_only_leaves(demand: Demand, earlier: Second, later: Second) {
  require earlier <= later
  claim demand.drawn_by(earlier) <= demand.drawn_by(later)
  claim if later - earlier >= 60 { demand.drawn_by(earlier) < demand.drawn_by(later) }
}

// The rate that the chart shows, added up second by second, in sixtieths of a liter.
pub spec fn Demand.flow_until(self, time: Second) -> Int {
  if time == 0 { 0 } else { @flow_until(time - 1) + @rate_at(time - 1) }
}

pub proof fn drawn_follows_rate(demand: Demand, time: Second) {
  claim demand.drawn_by(time) == demand.flow_until(time) / 60

  flow_adds_up(demand, time)
}

proof fn flow_adds_up(demand: Demand, time: Second) {
  spec extra = if demand.rush is some(rush) {
    rush.extra * (min(time, rush.until) - min(time, rush.from))
  } else {
    0
  }

  claim demand.flow_until(time) == demand.usual * time + extra

  if time > 0 { flow_adds_up(demand, time - 1) }
}
