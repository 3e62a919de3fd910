part of stairs

proof fn ramp_keeps_ledges(ramp: Ramp, levels: Readings, drawn: Readings, pixel: Pixel) {
  require ramp.fits(levels, drawn, pixel) and ramp.rests_on(levels)
  require is_faithful(levels, drawn, pixel) and keeps_ledges(levels, drawn, pixel)
  claim keeps_ledges(ramp.laid_on(levels), drawn, pixel)

  // So it can't cross a ledge's end. Nor can it lie within one, since it falls.
  covers_gentle_steps(ramp, levels, drawn, pixel)
}

// Either the flight falls throughout, or it's untouched and its first flat step is still to come.
spec fn Ramp.is_done_before(self, next: Int, levels: Readings, drawn: Readings) -> Bool {
  @falls_in(levels)
    or ((every step in @from..=@until { levels[step] == drawn[step] })
      and (every step in @from..@until { step >= next or fall_after(drawn, step) != 0 }))
}

proof fn ramp_advances_flight(
  ramp: Ramp,
  flight: Ramp,
  flat: Step,
  levels: Readings,
  drawn: Readings,
  pixel: Pixel,
) {
  require ramp.fits(levels, drawn, pixel)
    and ramp.rests_on(levels)
    and ramp.from <= flat < ramp.until
  require is_faithful(levels, drawn, pixel) and fall_after(levels, flat) == 0
  require flight.is_lone_flight(drawn, pixel) and flight.is_done_before(flat, levels, drawn)
  require if flight.from <= flat < flight.until and flight.suits(levels, drawn, pixel) {
    ramp.until - ramp.from >= flight.until - flight.from
  }

  claim flight.is_done_before(flat + 1, ramp.laid_on(levels), drawn)

  // A ramp can't cross the flight's ends, so it's either the whole flight or clear of it.
  covers_gentle_steps(ramp, levels, drawn, pixel)
  prove not (ramp.from <= flight.from - 1 < ramp.until)
  if flight.from <= flat < flight.until {
    prove every step in flight.from..flight.until {
      fall_after(levels, step) == fall_after(drawn, step)
    }

    prove flight.suits(levels, drawn, pixel)

    // The flight would have done as a ramp, and the longest one was chosen.
    prove ramp.from == flight.from and ramp.until == flight.until
  }
}

proof fn covers_gentle_steps(ramp: Ramp, levels: Readings, drawn: Readings, pixel: Pixel) {
  require ramp.fits(levels, drawn, pixel) and ramp.rests_on(levels)
  require is_faithful(levels, drawn, pixel)
  claim every step in ramp.from..ramp.until { is_gentle(fall_after(drawn, step), pixel) } by {
    ramp_is_gentle(ramp, step, pixel)
    prove is_near(drawn[step], ramp.level_at(step), pixel)
    prove is_near(drawn[step + 1], ramp.level_at(step + 1), pixel)
  }
}

proof fn ramp_is_gentle(ramp: Ramp, step: Step, pixel: Pixel) {
  require ramp.from <= step < ramp.until
    and ramp.top - ramp.bottom <= pixel * (ramp.until - ramp.from)
  claim 0 < ramp.level_at(step) - ramp.level_at(step + 1) <= pixel
}
