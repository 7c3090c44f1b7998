// What a person can do to the fishery at a stroke, and why each would sometimes change nothing.
import ../rules/lake { Lake, spoil_in }

pub type Chore = runoff | dredge

pub type Obstacle = no_lake | ice | empty_land | no_mud

pub fn obstacle_to(chore: Chore, lake: Lake) -> Obstacle? {
  if lake.columns.all(column => column.depth() == 0) { return :no_lake }
  if not lake.columns.any(column => column.is_open()) { return :ice }
  match chore {
    :runoff if lake.land == 0 => :empty_land
    :dredge if lake.columns.all(column => spoil_in(column) == 0) => :no_mud
    else => none
  }
}
