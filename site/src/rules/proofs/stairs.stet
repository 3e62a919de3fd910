part of stairs

proof fn ramp_keeps_ledges(ramp: Ramp, levels: Readings, drawn: Readings, pixel: Pixel) {
  require ramp.suits(levels, drawn, pixel)
  require is_faithful(levels, drawn, pixel) and keeps_ledges(levels, drawn, pixel)
  claim keeps_ledges(ramp.laid_on(levels), drawn, pixel)

  prove every ledge: Ledge {
    if ledge.lies_in(drawn, pixel) and ledge.middle_from() < ledge.middle_until() {
      ramp.until <= ledge.middle_from() or ledge.middle_until() <= ramp.from
    }
  } by {
    ramp_misses_middle(ramp, ledge, levels, drawn, pixel)
  }
}

proof fn ramp_misses_middle(
  ramp: Ramp,
  ledge: Ledge,
  levels: Readings,
  drawn: Readings,
  pixel: Pixel,
) {
  require ramp.suits(levels, drawn, pixel) and is_faithful(levels, drawn, pixel)
  require ledge.lies_in(drawn, pixel) and ledge.middle_from() < ledge.middle_until()
  claim ramp.until <= ledge.middle_from() or ledge.middle_until() <= ramp.from

  covers_gentle_steps(ramp, levels, drawn, pixel)
  if ledge.middle_from() < ramp.until and ramp.from < ledge.middle_until() {
    // A ramp can't cross the steep steps, so the ledge would be its only tread.
    prove ledge.start <= ramp.from and ramp.until <= ledge.end

    // And that tread would be over half of it.
    first = max(ramp.from, ledge.from)
    too_long = (ramp.until - ramp.from) / 2 + 1
    prove first + too_long <= min(ramp.until, ledge.until)
  }
}

// Either the flight falls throughout, or it's untouched and its first flat step is still to come.
spec fn Ramp.is_done_before(self, next: Int, levels: Readings, drawn: Readings) -> Bool {
  @falls_in(levels)
    or ((every step in @from..=@until { levels[step] == drawn[step] })
      and (every step in @from..@until { step >= next or fall_after(drawn, step) != 0 }))
}

proof fn ramp_advances_flight(
  ramp: Ramp,
  flight: Ramp,
  flat: Step,
  levels: Readings,
  drawn: Readings,
  pixel: Pixel,
) {
  require ramp.fits(levels, drawn, pixel)
    and ramp.rests_on(levels)
    and ramp.from <= flat < ramp.until
  require is_faithful(levels, drawn, pixel) and fall_after(levels, flat) == 0
  require flight.is_lone_flight(drawn, pixel) and flight.is_done_before(flat, levels, drawn)
  require if flight.from <= flat < flight.until and flight.suits(levels, drawn, pixel) {
    ramp.until - ramp.from >= flight.until - flight.from
  }

  claim flight.is_done_before(flat + 1, ramp.laid_on(levels), drawn)

  // A ramp can't cross the flight's ends, so it's either the whole flight or clear of it.
  covers_gentle_steps(ramp, levels, drawn, pixel)
  prove not (ramp.from <= flight.from - 1 < ramp.until)
  if flight.from <= flat < flight.until {
    prove every step in flight.from..flight.until {
      fall_after(levels, step) == fall_after(drawn, step)
    }

    prove flight.suits(levels, drawn, pixel)

    // The flight would have done as a ramp, and the longest one was chosen.
    prove ramp.from == flight.from and ramp.until == flight.until
  }
}

proof fn covers_gentle_steps(ramp: Ramp, levels: Readings, drawn: Readings, pixel: Pixel) {
  require ramp.fits(levels, drawn, pixel) and ramp.rests_on(levels)
  require is_faithful(levels, drawn, pixel)
  claim every step in ramp.from..ramp.until { is_gentle(fall_after(drawn, step), pixel) } by {
    ramp_is_gentle(ramp, step, pixel)
    prove is_near(drawn[step], ramp.level_at(step), pixel)
    prove is_near(drawn[step + 1], ramp.level_at(step + 1), pixel)
  }
}

proof fn ramp_is_gentle(ramp: Ramp, step: Step, pixel: Pixel) {
  require ramp.from <= step < ramp.until
    and ramp.top - ramp.bottom <= pixel * (ramp.until - ramp.from)
  claim 0 < ramp.level_at(step) - ramp.level_at(step + 1) <= pixel
}
