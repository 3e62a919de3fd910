// The race, in which the morning plays out against the student's curve.
import ../rules/morning { Second }
import ../rules/progress { Progress }
import ../rules/score { Span }
import ./game
import ./pad
import ./saved_stars
import ./saves

// The clock waits for the student's tower to be built, and then a morning takes ten seconds.
const building_time = 1s
const seconds_per_ms = 1.44

// A race's stars are saved as it starts. Showing them before it ends would give the result away.
var bests_before_race = Progress {}
pub live bests = if @phase == :racing { @bests_before_race } else { saved_stars.bests }

pub var time: Second = 0

pub live entry = game.attempt.entry
pub live phase = game.attempt.phase()

// The part of the sketch that has the most to teach, once the answer can be seen.
pub live lesson: Span? = if @phase == :reviewing
    and pad.built is not none
    and not pad.drawing.is_blank() {
  score.worst_span(pad.sketched, game.answer)
} else {
  none
}

pub fn start() {
  puzzle = game.puzzle else return
  is_replay = @entry is not none
  earlier = saves.first_race(puzzle)
  @bests_before_race = saved_stars.bests
  game.update(it => it.start_race(earlier))
  if not is_replay and @entry is some(raced) { saves.keep_if_first(puzzle, raced, game.answer) }

  if @phase == :racing { play() }
}

action play() {
  skip if running

  @time = 0
  await sleep(building_time)
  var last_frame = await Window.next_frame()
  while @time < morning.length {
    now = await Window.next_frame()

    // A hidden tab gets no frames, so a long gap counts as a short one.
    passed = (min(now - last_frame, 100.0) * seconds_per_ms).round().to_int_clamped(0)
    @time = min(@time + passed, morning.length)
    last_frame = now
  }

  cross_the_line()
}

fn cross_the_line() {
  @time = morning.length
  game.update(it => it.end_race())
}

pub fn finish() {
  if @phase != :racing { return }
  play.stop()
  cross_the_line()
}

// Sets the clock for a tower that has just come into view.
pub fn reset_clock() {
  play.stop()
  @time = if @entry is none { 0 } else { morning.length }
}

// The page may open on a tower that has been raced. The clock's first value can't ask, since this
// file starts before game.stet does.
task set_clock_on_load { reset_clock() }

pub fn wind_to(minute: Int) {
  if @phase == :reviewing { @time = (minute * 60).clamp(0, morning.length) }
}
