// What a person can do to the fishery at a stroke, and why each would sometimes change nothing.
import ../rules/amount { milligram }
import ../rules/lake { spoil_in, takes_air }
import ./trout { School, can_be_stocked, stocking_places }
import ./world { World }

pub type Chore = runoff | dredge | stock | aerate

pub type Obstacle = no_lake | ice | empty_land | no_mud | none_lost | bad_water | enough_oxygen

pub fn obstacle_to(chore: Chore, world: World, school: School) -> Obstacle? {
  spec columns = world.lake.columns

  claim (result is none) == match chore {
    :runoff => world.lake.land > 0 and any column in columns { column.is_open() }
    :dredge => any column in columns { column.is_open() and column.mud >= 4 }
    :stock => school.census().alive < 13 and can_be_stocked(world.lake)
    :aerate => any column in columns {
      column.is_open() and any cell in column.cells { cell.oxygen < 8 * milligram }
    }
  }

  lake = world.lake
  if chore == :stock and school.fish.all(trout => trout.is_alive()) { return :none_lost }
  if lake.columns.all(column => column.depth() == 0) { return :no_lake }
  if not lake.columns.any(column => column.is_open()) { return :ice }
  match chore {
    :runoff if lake.land == 0 => :empty_land
    :dredge if lake.columns.all(column => spoil_in(column) == 0) => :no_mud
    :stock if stocking_places(world).is_empty() => :bad_water
    :aerate if not lake.columns.any(takes_air) => :enough_oxygen
    else => none
  }
}
