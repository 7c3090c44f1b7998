test "the pointer's numbers are on the same side of each limit as its verdict" {
  edge = Cell { heat: 1_800_000, oxygen: 500_000 }
  expect findings(edge) == ["18.0 °C", "5.0 mg/L oxygen", "Good for trout"]
  expect findings(Cell { ..edge, heat: 1_804_000 })
    == ["18.1 °C", "5.0 mg/L oxygen", "Too warm for trout"]
  expect findings(Cell { ..edge, oxygen: 496_000 })
    == ["18.0 °C", "4.9 mg/L oxygen", "Too stale for trout"]
}
