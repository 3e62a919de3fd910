// Says so for as long as any work is unsaved. It's under the chart, so that it can't move it.
import ../state/saves

pub view SaveNotice() {
  if saves.has_failed {
    <p class="save-notice danger" role="alert">
      "Couldn't save. A reload will lose your latest work."
    </p>
  }
}
