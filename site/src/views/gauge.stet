// The plate under a tower, which shows the water's surface from above.
import ../rules/tank { Level }
import ../rules/tower { Tower }
import ./words { meters_text }

pub view Gauge(title: Str, shown: Tower, level: Level) {
  live surface = shown.surface_at(level)

  <div class="gauge">
    <svg viewBox="-4.2 -4.2 8.4 8.4" role="img" aria-label="The surface from above">
      <circle class="ring" class.dry={level == 0} r={@surface.outer_radius}/>
      if shown.shaft.exists() { <circle class="hole" r={@surface.inner_radius}/> }
    </svg>
    <p>
      <b>{title}</b>
      <span class="reading">
        <span>"Level {meters_text(level)}"</span>" "
        <span>"Area {@surface.area.to_fixed(1)} m²"</span>
      </span>
    </p>
  </div>
}

pub view IdleGauge(title: Str, note: Str) {
  <div class="gauge">
    <svg viewBox="-4.2 -4.2 8.4 8.4" aria-hidden="true"><circle class="missing" r="3"/></svg>
    <p><b>{title}</b><span class="reading">{note}</span></p>
  </div>
}
