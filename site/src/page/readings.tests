test "the pointer's numbers are on the same side of each limit as its verdict" {
  edge = Cell { heat: 1_800_000, oxygen: 500_000 }
  expect findings(edge) == ["18.0 °C", "5.0 mg/L oxygen", "Good for trout"]
  expect findings(Cell { ..edge, heat: 1_804_000 })
    == ["18.1 °C", "5.0 mg/L oxygen", "Too warm for trout"]
  expect findings(Cell { ..edge, oxygen: 496_000 })
    == ["18.0 °C", "4.9 mg/L oxygen", "Too stale for trout"]
}

fn tenths_in(finding: Str) -> Int {
  finding.cut(' ').0.replace(".", "").to_int() else panic("not a number")
}

// Each is drawn from a third of a degree or a milligram on either side of its limit.
test "anyone who judges water by the pointer's numbers reaches its verdict" (
  warmer: i16,
  fresher: i16,
) {
  cell = Cell { heat: 1_800_000 + Int(warmer), oxygen: 500_000 + Int(fresher) }
  [heat, oxygen, verdict] = findings(cell) else panic("there are three findings")
  expect (verdict == "Too warm for trout") == (tenths_in(heat) > 180)
  expect (verdict == "Good for trout") == (tenths_in(heat) <= 180 and tenths_in(oxygen) >= 50)
  expect (tenths_in(heat) * 10_000 - cell.heat).abs() < 10_000
  expect (tenths_in(oxygen) * 10_000 - cell.oxygen).abs() < 10_000
}
