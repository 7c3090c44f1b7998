// What the caption remembers of the lake, so that it doesn't change its mind at every wobble.
import ../rules/amount { Amount, milligram }
import ../rules/column { Column }
import ../rules/lake { is_frozen_over }
import ./world { World }

// The bottom is stale from when it falls under the first of these until it next has the second.
const stale_oxygen = 1 * milligram
const fresh_oxygen = 3 * milligram

// A partly frozen lake is called open or sealed only once it has been so for a second.
const settling_steps = 60

// How much of the lake's water is under ice.
pub type IceExtent = open | partial | frozen_over

// `reported_ice` is what the caption says of the ice. `actual_ice` is how the ice really is, and
// has been for `steady_steps`.
pub type Watch {
  pub readonly is_bottom_stale: Bool = true,
  pub readonly reported_ice: IceExtent = :open,
  actual_ice: IceExtent = :open,
  steady_steps: Int = 0,
}

// It doesn't lag behind the world in any way that would make the caption false.
pub spec fn Watch.has_seen(self, world: World) -> Bool {
  (columns, oxygen) = (world.lake.columns, bottom_oxygen(world))
  (if @is_bottom_stale { oxygen < 3 * milligram } else { oxygen >= 1 * milligram })
    and (if @reported_ice == :frozen_over { is_frozen_over(columns) })
    and (if is_frozen_over(columns) or is_mostly_ice(columns) { @reported_ice != :open })
}

pub fn Watch.new(world: World) -> Watch {
  claim result.has_seen(world)
  claim result.is_bottom_stale == (bottom_oxygen(world) < 3 * milligram)

  var watch = Watch {}
  watch.look(world)
  watch
}

// Looks at a world that has just taken a step.
pub fn Watch.step(edit self, world: World) {
  claim @has_seen(world)

  @steady_steps += 1
  @look(world)
}

// Looks at the world with no time having passed, as when it's carved during a pause.
pub fn Watch.look(edit self, world: World) {
  spec oxygen = bottom_oxygen(world)

  claim @has_seen(world)
  claim if 1 * milligram <= oxygen < 3 * milligram { @is_bottom_stale == old @is_bottom_stale }

  needed = if @is_bottom_stale { fresh_oxygen } else { stale_oxygen }
  @is_bottom_stale = bottom_oxygen(world) < needed

  columns = world.lake.columns
  actual = ice_extent(columns)
  if actual != @actual_ice { (@actual_ice, @steady_steps) = (actual, 0) }
  @reported_ice = match @reported_ice {
    _ if columns.all(column => column.depth() == 0) => :open
    :open => if is_mostly_ice(columns) { :partial } else { :open }
    :partial => if @steady_steps >= settling_steps { actual } else { :partial }
    :frozen_over => if actual == :frozen_over { :frozen_over } else { :partial }
  }
}

// A lake that's gone has none, and nor does the water that a new one starts with.
fn bottom_oxygen(world: World) -> Amount {
  world.lake.columns[world.deepest_column()].cells.last()?.oxygen else 0
}

fn ice_extent(columns: [Column]) -> IceExtent {
  if not columns.any(column => column.is_frozen()) { return :open }
  if columns.all(column => column.is_frozen() or column.depth() == 0) {
    :frozen_over
  } else {
    :partial
  }
}

fn is_mostly_ice(columns: [Column]) -> Bool {
  columns.count(column => column.is_frozen()) * 2 > columns.count(column => column.depth() > 0)
}
