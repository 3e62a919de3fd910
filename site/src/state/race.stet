// The race, in which the morning plays out against the student's curve.
import storage
import ../rules/morning { Second }
import ../rules/progress { Progress }
import ../rules/score { Span }
import ./game
import ./pad

// The clock waits for the student's tower to be built, and then a morning takes ten seconds.
const building_time = 1s
const seconds_per_ms = 1.44

live slot = storage.slot("progress", Progress {})
pub live bests = @slot.value

pub var time: Second = 0

pub live entry = game.attempt.entry
pub live phase = game.attempt.phase()

// The part of the sketch that has the most to teach, once the answer can be seen.
pub live lesson: Span? = if @phase == :reviewing
    and pad.built is not none
    and not pad.drawing.is_blank() {
  score.worst_span(pad.sketched, game.answer)
} else {
  none
}

pub fn start() {
  game.update(it => it.start_race())
  if @phase == :racing { play() }
}

action play() {
  skip if running

  @time = 0
  await sleep(building_time)
  var last_frame = await Window.next_frame()
  while @time < morning.length {
    now = await Window.next_frame()

    // A hidden tab gets no frames, so a long gap counts as a short one.
    passed = (min(now - last_frame, 100.0) * seconds_per_ms).round().to_int_clamped(0)
    @time = min(@time + passed, morning.length)
    last_frame = now
  }

  cross_the_line()
}

fn cross_the_line() {
  @time = morning.length
  game.update(it => it.end_race())
  record_entry()
}

// This waits for the race to end, or the round's stars would give the result away.
fn record_entry() {
  raced = @entry else return
  (round, real) = (game.round, game.answer)
  @slot.change(it => it.record(round, raced, real))
}

// A race that's cut short still counts.
pub fn finish() {
  if @phase != :racing { return }
  play.stop()
  cross_the_line()
}

// Sets the clock for a tower that has just come into view.
pub fn reset_clock() {
  @time = if @entry is none { 0 } else { morning.length }
}

pub fn wind_to(minute: Int) {
  if @phase == :reviewing { @time = (minute * 60).clamp(0, morning.length) }
}
