// What the caption remembers of the lake, so that it doesn't change its mind at every wobble.
import ../rules/amount { Amount, milligram }
import ./world { World }

// The bottom is stale from when it falls under the first of these until it next has the second.
const stale_oxygen = 1 * milligram
const fresh_oxygen = 3 * milligram

pub type Watch { pub readonly is_bottom_stale: Bool = true }

// It doesn't lag behind the world in any way that would make the caption false.
pub spec fn Watch.has_seen(self, world: World) -> Bool {
  @is_bottom_stale or bottom_oxygen(world) >= 1 * milligram
}

pub fn Watch.new(world: World) -> Watch {
  claim result.has_seen(world)
  claim result.is_bottom_stale == (bottom_oxygen(world) < 3 * milligram)

  var watch = Watch {}
  watch.look(world)
  watch
}

pub fn Watch.look(edit self, world: World) {
  spec oxygen = bottom_oxygen(world)

  claim @has_seen(world)
  claim if oxygen >= 3 * milligram { not @is_bottom_stale }
  claim if 1 * milligram <= oxygen < 3 * milligram { @is_bottom_stale == old @is_bottom_stale }

  needed = if @is_bottom_stale { fresh_oxygen } else { stale_oxygen }
  @is_bottom_stale = bottom_oxygen(world) < needed
}

// A lake that's gone has none, and nor does the water that a new one starts with.
fn bottom_oxygen(world: World) -> Amount {
  world.lake.columns[world.deepest_column()].cells.last()?.oxygen else 0
}
