// The buttons and keys, which do what the pointer can and also set the pace.
import icons { Icon }
import widgets/dialog
import widgets/menus
import widgets/shortcuts { Command, Listener }
import widgets/tabs
import widgets/tooltips
import ../draw/lens { Lens }
import ../sim/basin { Shape }
import ../sim/chores { Chore, Obstacle }
import ./play

type Action =
  | raise_sun
  | lower_sun
  | hold_sun
  | blow_left
  | blow_right
  | pause
  | hurry
  | chore(Chore)
  | look(Lens)
  | help

const commands: List<Command<Action>> = [
  Command { id: :raise_sun, label: "Raise the sun", keys: "w" },
  Command { id: :lower_sun, label: "Lower the sun", keys: "s" },
  Command { id: :hold_sun, label: "Hold the season", keys: "h" },
  Command { id: :blow_left, label: "Blow to the left", keys: "a" },
  Command { id: :blow_right, label: "Blow to the right", keys: "d" },
  Command { id: :pause, label: "Pause", keys: "p" },
  Command { id: :hurry, label: "Fast forward", keys: "f" },
  Command { id: :chore(:runoff), label: "Runoff", keys: "r" },
  Command { id: :chore(:dredge), label: "Dredge", keys: "m" },
  Command { id: :chore(:stock), label: "Stock trout", keys: "t" },
  Command { id: :chore(:aerate), label: "Aerate", keys: "o" },
  Command { id: :look(:natural), label: "See the lake", keys: "1" },
  Command { id: :look(:heat), label: "See heat", keys: "2" },
  Command { id: :look(:oxygen), label: "See oxygen", keys: "3" },
  Command { id: :look(:nutrients), label: "See nutrients", keys: "4" },
  Command { id: :help, label: "Help", keys: "?" },
]

var listener = Listener()
var shows_help = false

pub fn press(key: KeyEvent) {
  wanted = @listener.press(key, commands) else return
  acts_once = wanted is :hold_sun | :pause | :hurry | :chore(_)
  if not (acts_once and key.repeat) { perform(wanted) }
}

fn perform(wanted: Action) {
  match wanted {
    :raise_sun => play.order(:nudge_sun(0.08))
    :lower_sun => play.order(:nudge_sun(-0.08))
    :hold_sun => play.toggle_hold()
    :blow_left => play.order(:gust(-0.5))
    :blow_right => play.order(:gust(0.5))
    :pause => play.toggle_pace(:paused)
    :hurry => play.toggle_pace(:fast)
    :chore(chore) => play.order(:chore(chore))
    :look(lens) => play.look_through(lens)
    :help => @shows_help = true
  }
}

pub view LensTabs() {
  <tabs.Tabs
    id="lens"
    aria-label="Color the water by"
    items={Lens.all}
    selected={play.lens}
    on.select={play.look_through(value)}
  >
    view label(lens) { {lens.label} }
  </tabs.Tabs>
}

pub view Controls() {
  <div class="controls">
    <label class="sun">
      <Icon name={icons.sun}/>
      <input
        type="range"
        aria-label="Height of the sun"
        min="0"
        max={play.sun_notches}
        value={play.sun_notch}
        on.input={play.set_sun_notch(value)}
        on.pointerdown={play.hold_slider(event.button == 0)}
        on.pointerup={play.hold_slider(false)}
        on.pointerleave={play.hold_slider(false)}
        on.pointercancel={play.hold_slider(false)}
      />
    </label>
    <Button does={:hold_sun} icon={icons.lock} is_on={play.is_sun_held}/>
    <Button does={:pause} icon={icons.pause} is_on={play.pace == :paused}/>
    <Button does={:hurry} icon={icons.fast_forward} is_on={play.pace == :fast}/>
    <menus.Menu class="ghost">
      view label() { <Icon name={icons.shovel}/> "Basin" }
      for shape in Shape.all {
        <menus.MenuItem on.click={play.order(:reshape(shape))}>{shape.label}</menus.MenuItem>
      }
    </menus.Menu>
    <Button does={:help} icon={icons.circle_question_mark}/>
    <tooltips.Tooltips/>
    if @shows_help { <Help/> }
  </div>
}

view Button(does: Action, icon: icons.Drawing, is_on: Bool? = none) {
  command = commands.first_where(one => one.id == does) else return

  <button
    class="ghost icon"
    aria-label={command.label}
    aria-pressed={is_on}
    data-tip={command.label}
    data-tip-keys={command.keys.upper_ascii()}
    on.click={perform(does)}
  >
    <Icon name={icon}/>
  </button>
}

pub view Chores() {
  <div class="chores">
    <ChoreButton
      chore={:runoff}
      icon={icons.cloud_rain}
      tip="Wash nutrients off the land and into the lake"
    />
    <ChoreButton
      chore={:dredge}
      icon={icons.arrow_up_from_line}
      tip="Lift a quarter of the mud onto the land"
    />
    <ChoreButton chore={:stock} icon={icons.fish} tip="Bring the living trout back to 13"/>
    <ChoreButton
      chore={:aerate}
      icon={icons.bubbles}
      tip="Pump 2 mg/L of oxygen into the open water"
    />
  </div>
}

// The reason is written out, since neither a finger nor the keyboard can get a disabled button's
// tip.
view ChoreButton(chore: Chore, icon: icons.Drawing, tip: Str) {
  command = commands.first_where(one => one.id == :chore(chore)) else return
  obstacle = play.obstacle_to(chore)

  <div>
    <button
      class="small"
      disabled={obstacle is not none}
      aria-describedby="why-not-{chore.name}"
      data-tip={tip}
      data-tip-keys={command.keys.upper_ascii()}
      on.click={perform(command.id)}
      on.keydown.enter={if event.repeat { event.prevent_default() }}
    >
      <Icon name={icon}/>
      {command.label}
    </button>
    <small id="why-not-{chore.name}">
      if obstacle is some(found) { {reason(found)} }
    </small>
  </div>
}

table reason(obstacle: Obstacle) -> Str {
  :no_lake       => "There's no lake"
  :ice           => "Ice is in the way"
  :empty_land    => "The land has none"
  :no_mud        => "No mud in reach"
  :none_lost     => "All 13 are alive"
  :bad_water     => "No open water suits them"
  :enough_oxygen => "No open water needs air"
}

view Help() {
  <dialog.Dialog aria-label="Help" on.close={@shows_help = false}>
    // Otherwise Close would get the focus, and be scrolled into view.
    <h2 tabindex="-1" autofocus>"Things to try"</h2>
    <ul>
      <li>"Drag a gale across the summer lake, and watch the layers tilt and slosh back."</li>
      <li>"Do the same in fall, when the wind can reach the bottom."</li>
      <li>
        "Hold the season in summer, and see the trout's gold band get squeezed from both sides."
      </li>
      <li>
        "For a summer kill, hold the season in summer and press R six times. The bloom rots, and leaves no cool water with oxygen."
      </li>
      <li>
        "For first aid in a summer kill, press O to aerate as soon as the trout pale, and keep pressing. Air is no help against heat, and can't get through ice."
      </li>
      <li>
        "For a winter kill, hold the season with the sun at its lowest, and fast forward until the oxygen runs out under the ice."
      </li>
      <li>
        "For a rescue, press M until most of the mud is on the land. Let the seasons run until the lake turns over, and press T to restock."
      </li>
      <li>"Drag the bed up into a pond, which has the same nutrients in far less water."</li>
    </ul>
    <p>"Tab to the picture, and the arrow keys move a pointer over it. Hold Shift to drag."</p>
    <shortcuts.Sheet commands={commands}/>
    <footer><button on.click={@shows_help = false}>"Close"</button></footer>
  </dialog.Dialog>
}

// Each hint stays in the picture until its kind of drag has been tried.
pub view Hints() {
  if not play.tried.has(:wind) {
    <p class="hint wind"><Icon name={icons.move_horizontal}/>"Drag to make wind"</p>
  }
  if not play.tried.has(:sun) and play.sun_at is some(sun) {
    <p class="hint sun" style.left="{sun.x * 100}%" style.top="{sun.y * 100}%">
      <Icon name={icons.move_vertical}/>
      "Drag the sun"
    </p>
  }
  if not play.tried.has(:spade) {
    <p class="hint spade"><Icon name={icons.shovel}/>"Drag the bed to carve"</p>
  }
}
