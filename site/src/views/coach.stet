// A sentence or two about the sketch, which says what to do next.
import ../rules/curve { Curve, Stretch, time_of }
import ../rules/reasons { Difference }
import ../rules/score { Span }
import ../rules/tower { Tower }
import ../state/game
import ../state/pad
import ../state/race
import ./words { hours_text, meters_text, times_text }

// About how many letters fit in two lines on a small phone.
const two_lines = 100

data Remark { headline: Text, detail: Text, is_warning: Bool = false }

pub view Coach() {
  live remark = current_remark()

  <p
    class="coach"
    class.warns={@remark.is_warning}
    class.long={@remark.detail.size > two_lines}
    role="status"
  >
    <b>{@remark.headline}</b>" "<span>{@remark.detail}</span>
  </p>
}

fn current_remark() -> Remark {
  if race.phase == :racing {
    return Remark {
      headline: "The town is waking up.",
      detail: "Blue is the real level, and orange is your prediction.",
    }
  }

  if pad.drawing.is_blank() {
    return Remark {
      headline: "Drag across the chart, or tap a few points.",
      detail: "Draw it steep where the level will fall quickly, and gentle where it will creep.",
    }
  }

  built = pad.built else return objection(pad.sketched)
  if race.phase == :reviewing { return lesson(race.lesson, game.real, built) }
  Remark {
    headline: "Some tower drains just like that.",
    detail: "Is it this one? Draw over any part to change it, and race when you're ready.",
  }
}

fn objection(sketched: Curve) -> Remark {
  stretches = sketched.impossible_stretches()
  first = stretches[0]
  others = if stretches.size > 1 {
    ", and in {(stretches.size - 1).with_noun("more place", "more places")}"
  } else {
    ""
  }

  Remark {
    headline: "Impossible {hours_text(first.from, first.until)}{others}.",
    detail: "{why_impossible(sketched, first)} Draw over it, or smooth out a wobble.",
    is_warning: true,
  }
}

fn why_impossible(sketched: Curve, stretch: Stretch) -> Str {
  match stretch.fault {
    :rises => "The level can't rise, since no water flows in."
    :flat if sketched.levels[stretch.from] == 0 => "The water has to last until 10:00."
    :flat => "The level can't stand still, since water is always leaving."
  }
}

fn lesson(worst: Span?, real: Tower, built: Tower) -> Remark {
  span = worst else return Remark {
    headline: "You read that tower like a book.",
    detail: "Your curve has the right steepness all morning.",
  }

  falls = "fell {meters_text(span.real_fall)}, and yours fell {meters_text(span.sketched_fall)}"
  why = reasons.reasons_for(span, real, built)
  var detail = ""
  if why.is_rush {
    detail.add("The rush was draining it {times_text(real.demand.factor())} as fast. ")
  }

  if why.difference is some(it) { detail.add("{difference_text(it, real.shaft.exists())} ") }

  Remark {
    headline: "The level {falls}, {hours_text(span.from, span.until)}.",
    detail: "{detail}Redraw that part, and watch your tower change.",
  }
}

table difference_text(difference: Difference, is_hollow: Bool) -> Str {
  :narrower           | true  => "The ring of water is thinner there than you drew it."
  :narrower           | false => "The tank is narrower there than you drew it."
  :wider              | true  => "The ring of water is broader there than you drew it."
  :wider              | false => "The tank is wider there than you drew it."
  :your_surface_wider | _     => "The levels were at different heights, and your surface was the wider."
  :real_surface_wider | _     => "The levels were at different heights, and the real surface was the wider."
}
