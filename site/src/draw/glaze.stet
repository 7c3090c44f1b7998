// How frozen each column looks. Thin ice can come and go on every step, so the picture follows it
// gently, and by the clock.
import ../rules/lake { Lake }
import ../sim/basin { width }
import ../sim/shore { column_of, nearest_water }

// In seconds. Ice is still shown this long after it has gone, and takes this long to fade in or
// out.
const linger = 0.5
const fade = 0.4

// `iciness` runs from 0.0 for open water to 1.0 for ice, and rises for `lingering` seconds more.
data Pane { iciness: F64 = 0.0, lingering: F64 = 0.0 }

pub type Glaze { panes: List<Pane> }

pub fn Glaze.new() -> Glaze { Glaze { panes: List.filled(width, Pane {}) } }

pub fn Glaze.iciness(self, x: Int) -> F64 { @panes[x].iciness }

// A frame may take several steps, and this sees the ice of each.
pub fn Glaze.notice(edit self, lake: Lake) {
  for x, edit pane in @panes {
    if looks_frozen(lake, x) { pane.lingering = linger }
  }
}

pub fn Glaze.catch_up(edit self, lake: Lake, seconds: F64) {
  for x, edit pane in @panes {
    if looks_frozen(lake, x) { pane.lingering = linger + seconds }
    rising = min(pane.lingering, seconds)
    pane.lingering -= rising
    pane.iciness = max(min(pane.iciness + rising / fade, 1.0) - (seconds - rising) / fade, 0.0)
  }
}

// Water is drawn a little way over a dry column, so that takes after the nearest wet one.
fn looks_frozen(lake: Lake, x: Int) -> Bool {
  lake.columns[column_of(nearest_water(lake, F64(x) + 0.5))].is_frozen()
}
