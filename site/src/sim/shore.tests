import ../rules/cell { Cell }

fn lake_of(depths: [Size]) -> Lake { Lake(depths, [Cell {}; max_depth]) }

const two_pools: [Size] = [0, 2, 3, 0, 0, 0, 0, 1, 5]

test "a swimmer goes where it wants to in the water, and the shore stops it" {
  lake = lake_of(two_pools)
  expect reach_across(lake, 1.9, 2.1) == 2.1
  expect reach_across(lake, 2.9, each(3.0, 7.5, -4.0, 1000.0)) == 2.9
  expect reach_down(lake, 2.5, 2.99) == 2.99
  expect reach_down(lake, 2.5, 3.0) == 2.5 and reach_down(lake, 2.5, -0.01) == 0.5
}

test "a stranded swimmer is put in the nearest water, or left where it is if there's none" {
  lake = lake_of(two_pools)
  expect reach_across(lake, 4.2, 4.3) == 2.5 and reach_across(lake, 5.2, 5.3) == 7.5
  expect reach_across(lake_of([0, 0, 0]), 1.2, 1.3) == 1.2
}

test "the nearest water is where a swimmer already is, if that's deep enough" {
  lake = lake_of(two_pools)
  expect nearest_water(lake, 7.2) == 7.2 and nearest_water(lake, 5.2) == 7.5
  expect nearest_water(lake, 7.2, draft: 2) == 8.5 and nearest_water(lake, 7.2, draft: 6) == 7.2
}

test "the deepest place within reach is never beyond dry land" {
  (lake, depths) = (lake_of(two_pools), two_pools.map(depth => F64(depth)))
  expect [1, 2, 7, 8].map(from => deepest_within_reach(lake, depths, from)) == [2, 2, 8, 8]
}
