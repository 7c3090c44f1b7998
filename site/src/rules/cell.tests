pub fn water_at(celsius: F64) -> Cell { Cell { heat: amount.amount(celsius * F64(degree)) } }

test "water at 4 °C is heavier than colder or warmer water" {
  expect water_at(4.0).is_heavier_than(water_at(each(0.0, 3.9, 4.1, 25.0)))
}

test "freezing water floats on cool water, and sinks in warm water" {
  expect water_at(7.0).is_heavier_than(water_at(0.0))
  expect water_at(0.0).is_heavier_than(water_at(9.0))
}

test "water isn't heavier than itself" (cell: Cell) { expect not cell.is_heavier_than(cell) }

test "a trade moves each thing by its own amount" {
  var giver = Cell { heat: 10, oxygen: 10, dissolved: 10, algae: 10, debris: 10 }
  var taker = Cell { oxygen: 5 }
  giver.pass(edit taker, Trade { heat: 1, oxygen: -2, dissolved: 3, algae: 4, debris: 50 })
  expect giver == Cell { heat: 9, oxygen: 12, dissolved: 7, algae: 6, debris: 0 }
  expect taker == Cell { heat: 1, oxygen: 3, dissolved: 3, algae: 4, debris: 10 }
}
