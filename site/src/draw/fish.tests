import ../rules/cell { Cell }
import ../rules/habitat { suits_trout }
import ./fields { Water }

// The shader has F32s, so it can't call `suits_trout`. This runs its formula on the CPU.
test "the band covers just the water that suits trout, to the smallest unit" {
  steepness: F32 = each(0, 0.3, -8)
  slope = Water { celsius: steepness, oxygen: steepness / 2, algae: 0, nutrients: 0 }
  for heat in [0, 400_000, 1_799_999, 1_800_000, 1_800_001, 3_000_000] {
    for oxygen in [0, 499_999, 500_000, 500_001, 1_800_001] {
      cell = Cell { heat, oxygen }
      patch = Patch { water: Water.of(cell), across: slope, down: slope }
      expect (outside_band(patch, Stage(1600, 1000)) <= 0) == suits_trout(cell)
    }
  }
}

const window = Stage(1600, 1000)

const swimmer = Trout { at: Point { x: 40.0, y: 9.0 }, goal: Point.zero(), size: 1.0 }

test "a trout's back grows paler with every second of strain" {
  backs = List.filled_by(10, seconds => {
    fish = pose(Trout { ..swimmer, health: :alive(seconds * 60) }, window)
    fish.color_at(vec2(0.5, 0.35), window)
  })

  expect backs[0].a == 1 and backs[0].b < 0.2
  for k in 1..10 { expect backs[k].b > backs[k - 1].b + 0.02 }
}

test "a dead trout is belly up after a second, and has faded away after five" {
  trout = Trout { ..swimmer, facing: each(-1.0, 1.0), distress: 0.9, health: :lost(:heat) }
  poses = [0, 60, 200, 300].map(age => belly_up(Carcass { trout, age }, window))
  [dying, rolled, fading, gone] = poses else panic("four were asked for")
  expect dying == pose(trout, window) and dying.quad.down.y > 1 and rolled.quad.down.y < -1
  expect rolled.opacity == 1 and 0.2 < fading.opacity < 0.8 and gone.opacity == 0
}
