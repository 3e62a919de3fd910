// The unit that water is written in. Only the views read it.
import ../rules/units { Unit }
import ./saves

pub var unit = saves.unit()

pub fn choose_unit(chosen: Unit) {
  @unit = chosen
  saves.keep_unit(chosen)
}

// Back can bring out a page that the browser had frozen before the choice was made.
task follow_return {
  loop {
    await Window.wait_for(["pageshow"])
    @unit = saves.unit()
  }
}
