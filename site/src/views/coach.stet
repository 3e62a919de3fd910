// A sentence or two about the sketch, which says what to do next.
import ../rules/curve { Curve, Stretch, time_of }
import ../rules/score { Span }
import ../rules/tower { Tower }
import ../state/game
import ../state/pad
import ../state/race
import ./words { hours_text, meters_text, times_text }

data Remark { headline: Text, detail: Text, is_warning: Bool = false }

pub view Coach() {
  live remark = current_remark()

  <p class="coach" class.warns={@remark.is_warning} role="status">
    <b>{@remark.headline}</b>" "<span>{@remark.detail}</span>
  </p>
}

fn current_remark() -> Remark {
  if race.phase == :racing {
    return Remark {
      headline: "The town is waking up.",
      detail: "Blue is the real level, and orange is your prediction.",
    }
  }

  if pad.drawing.is_blank() {
    return Remark {
      headline: "Drag across the chart, or tap a few points.",
      detail: "Draw it steep where the level will fall quickly, and gentle where it will creep.",
    }
  }

  if not pad.sketched.falls_throughout() { return objection(pad.sketched) }
  if race.phase == :reviewing { return lesson(race.lesson, game.real) }
  Remark {
    headline: "Some tower drains just like that.",
    detail: "Is it this one? Draw over any part to change it, and race when you're ready.",
  }
}

fn objection(sketched: Curve) -> Remark {
  stretches = sketched.impossible_stretches()
  first = stretches[0]
  others = if stretches.size > 1 {
    ", and in {(stretches.size - 1).with_noun("more place", "more places")}"
  } else {
    ""
  }

  Remark {
    headline: "Impossible {hours_text(first.from, first.until)}{others}.",
    detail: "{why_impossible(sketched, first)} Draw over it, or smooth out a wobble.",
    is_warning: true,
  }
}

fn why_impossible(sketched: Curve, stretch: Stretch) -> Str {
  match stretch.fault {
    :rises => "The level can't rise, since no water flows in."
    :flat if sketched.levels[stretch.from] == 0 => "The water has to last until 10:00."
    :flat => "The level can't stand still, since water is always leaving."
  }
}

fn lesson(worst: Span?, real: Tower) -> Remark {
  span = worst else return Remark {
    headline: "You read that tower like a book.",
    detail: "Your curve has the right steepness all morning.",
  }

  falls = "fell {meters_text(span.real_fall)}, and yours fell {meters_text(span.sketched_fall)}"
  is_rushing = real.demand.rate_at(time_of(span.from)) > real.demand.usual
  was_faster = span.real_fall > span.sketched_fall
  cause: Text = if was_faster and is_rushing {
    "The rush was draining it {times_text(real.demand.factor())} as fast."
  } else {
    why_different(was_faster, real.shaft.exists())
  }

  Remark {
    headline: "The level {falls}, {hours_text(span.from, span.until)}.",
    detail: "{cause} Redraw that part, and watch your tower change.",
  }
}

table why_different(was_faster: Bool, is_hollow: Bool) -> Str {
  true  | true  => "The ring of water is thinner there than you drew it."
  true  | false => "The tank is narrower there than you drew it."
  false | true  => "The ring of water is broader there than you drew it."
  false | false => "The tank is wider there than you drew it."
}
