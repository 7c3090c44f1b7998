// A pointer for the keyboard. The arrow keys move it a cell at a time, and with Shift they drag.
import shading { Vec2, vec2 }
import ../draw/stage { share_of_picture }
import ../sim/basin
import ./hand { Touch }
import ./play

// No mouse, pen or finger has this number.
const pointer = -2

// The rows of cells that the picture has room for, from the top of the sky.
const top_row = -30
const bottom_row = 41

var column = 48
var row = 15
var is_shown = false
var is_dragging = false

live place = share_of_picture(vec2(F32(@column) + 0.5, F32(@row) + 0.5))

table way(key: Str) -> (Int, Int)? {
  "ArrowLeft"  => (-1, 0)
  "ArrowRight" => (1, 0)
  "ArrowUp"    => (0, -1)
  "ArrowDown"  => (0, 1)
  else         => none
}

pub fn press(key: KeyEvent) {
  if key.ctrl or key.alt or key.meta { return }
  (across, down) = way(key.key) else return
  key.prevent_default()
  set_dragging(key.shift)
  @column = (@column + across).clamp(0, basin.width - 1)
  @row = (@row + down).clamp(top_row, bottom_row)
  @is_shown = true
  touch(:step(@place))
}

pub fn release(key: KeyEvent) {
  if key.key == "Shift" { set_dragging(false) }
}

pub fn put_away() {
  if @is_shown { touch(:leave) }
  (@is_shown, @is_dragging) = (false, false)
}

fn set_dragging(wanted: Bool) {
  if wanted != @is_dragging {
    touch(if wanted { :press(@place) } else { :release })
  }

  @is_dragging = wanted
}

fn touch(kind: Touch) { play.order(:touch(pointer, kind)) }

pub view Marker() {
  if @is_shown {
    <i class="marker" style.left="{@place.x * 100}%" style.top="{@place.y * 100}%"></i>
  }
}
