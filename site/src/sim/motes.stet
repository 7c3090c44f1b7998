// Specks that ride the currents and show what the water around them holds. They're only markers,
// and take nothing from the lake.
import random
import ./basin { max_depth, width }
import ./world { World }

// A `cloud` and an `alga` both show a bloom, from far and near. A `glint` shows oxygen.
pub type Kind = cloud | alga | debris | glint

const count = 3200
const lifetime = 600

// Places are in cells, and speeds in cells for each step. `strength` runs from 0.0 to 1.0.
pub data Mote {
  kind: Kind,
  x: F64,
  y: F64,
  age: Int,
  across: F64 = 0.0,
  down: F64 = 0.0,
  strength: F64 = 0.0,
}

pub type Motes { pub readonly all: List<Mote>, chance: random.Rng }

pub fn Motes.new(world: World) -> Motes {
  var motes = Motes { all: [], chance: random.new(1) }
  for k in 0..count {
    kind: Kind = match k * 10 / count {
      0..=1 => :cloud
      2..=4 => :alga
      5 => :debris
      else => :glint
    }

    var mote = Mote { ..scattered(kind, edit motes.chance), age: motes.chance.below(lifetime) }
    mote.strength = mote.strength_in(world)
    motes.all.push(mote)
  }

  motes
}

// Motes that land in the ground just go unseen, so any lake has them equally thick.
fn scattered(kind: Kind, edit chance: random.Rng) -> Mote {
  Mote { kind, x: chance.float() * F64(width), y: chance.float() * F64(max_depth), age: 0 }
}

pub fn Motes.step(edit self, world: World) {
  for edit mote in @all {
    mote.age += 1
    if mote.age >= lifetime { mote = scattered(mote.kind, edit @chance) }
    (mote.across, mote.down) = world.currents.velocity(mote.x, mote.y)
    if mote.kind == :debris { mote.down += 0.03 }
    mote.x += mote.across
    mote.y = max(mote.y + mote.down, 0.0)
    mote.strength += (mote.strength_in(world) - mote.strength) * 0.04
  }
}

fn Mote.strength_in(self, world: World) -> F64 {
  if @age > lifetime - 80 { return 0.0 }
  cell = world.cell_at(@x, @y) else return 0.0
  plenty = match @kind {
    :cloud | :alga => (F64(cell.algae) / 5000.0).pow(1.7)
    :debris => F64(cell.debris) / 1500.0
    :glint => (cell.oxygen_per_liter() - 2.0) / 10.0
  }

  plenty.clamp(0.0, 1.0)
}
