import ../rules/cell { Cell }
import ../rules/habitat { suits_trout }
import ./fields { Water }

// The shader has F32s, so it can't call `suits_trout`. This runs its formula on the CPU.
test "the band covers just the water that suits trout, to the smallest unit" {
  steepness: F32 = each(0, 0.3, -8)
  slope = Water { celsius: steepness, oxygen: steepness / 2, algae: 0, nutrients: 0 }
  for heat in [0, 400_000, 1_799_999, 1_800_000, 1_800_001, 3_000_000] {
    for oxygen in [0, 499_999, 500_000, 500_001, 1_800_001] {
      cell = Cell { heat, oxygen }
      patch = Patch { water: Water.of(cell), across: slope, down: slope }
      expect (outside_band(patch, Stage(1600, 1000)) <= 0) == suits_trout(cell)
    }
  }
}
