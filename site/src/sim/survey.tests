import ../rules/column { column_at }
import ./sample_lakes {
  dig_both_banks, fill_in, fresh_in_rows, hold_sun_at, midwinter, pool_with_ice,
}

// The watch on a lake that has been just like this for a second.
fn settled_watch(world: World) -> Watch {
  var watch = Watch(world)
  for _ in 0..60 { watch.step(world) }
  watch
}

fn survey_of(world: World) -> Survey { Survey(world, settled_watch(world)) }

test "the phase follows from the deepest column and the air" {
  (fresh, sealed) = (Watch(fresh_in_rows(0, 35)), settled_watch(pool_with_ice(4)))
  expect phase_of(column_at([]), 20.0, fresh) == :dry
  expect phase_of(Column { ..column_at([0.0, 4.0]), ice: 1 }, -5.0, sealed) == :frozen
  expect phase_of(column_at([9.0, 4.0]), 12.0, fresh) == :warming
  expect phase_of(column_at([22.0, 6.0]), 24.0, fresh) == :layered
  expect phase_of(column_at([12.0, 6.0]), 5.0, fresh) == :cooling
  expect phase_of(column_at([6.0; 30]), 2.0, fresh) == :turning_over
  expect phase_of(column_at([22.0; 5]), 24.0, fresh) == :mixed
}

test "a stale bottom takes the place of just the two phases that say it's stirred" {
  stale = Watch(fresh_in_rows(0, 34))
  expect phase_of(column_at([6.0; 30]), 2.0, stale) == :stale
  expect phase_of(column_at([22.0; 5]), 24.0, stale) == :stale
  expect phase_of(column_at([]), 20.0, stale) == :dry
  expect phase_of(column_at([9.0, 4.0]), 12.0, stale) == :warming
  expect phase_of(column_at([22.0, 6.0]), 24.0, stale) == :layered
  expect phase_of(column_at([12.0, 6.0]), 5.0, stale) == :cooling
}

test "in summer the trout have the middle rows, and about half the lake" {
  survey = survey_of(World())
  sounding = survey.sounding else panic("the lake is dry")
  expect sounding.depth == 35
  expect sounding.trout_rows == List.filled_by(16, k => k + 8)
  expect 45 <= survey.trout_percent <= 55
}

test "a lake whose very bottom is stale doesn't all suit trout" {
  expect [0, 34, 35].map(rows => survey_of(fresh_in_rows(0, rows)).trout_percent) == [0, 99, 100]
}

test "a lake isn't called sealed while part of it is open, or stirred while most of it is ice" {
  set_time_limit(10m)

  var world = midwinter()
  expect survey_of(world).phase == :frozen

  hold_sun_at(edit world, 1.0, 240)
  expect 42 < world.lake.columns.count(column => column.is_frozen()) < 83
  expect survey_of(world).phase == :partly_frozen
}

test "a lake whose banks are dug in midwinter is called sealed throughout" {
  set_time_limit(10m)

  var world = midwinter(), watch = settled_watch(world)
  dig_both_banks(edit world)
  for _ in 0..300 {
    world.step(is_sun_held: true)
    watch.step(world)
    expect Survey(world, watch).phase == :frozen
  }
}

test "a lake that's filled in and dug again in midwinter is gone, then open, and then sealed" {
  set_time_limit(10m)

  var world = midwinter(), watch = settled_watch(world), phases = List<Phase>()
  fill_in(edit world)
  for step in 0..400 {
    if step == 60 { world.basin.reshape(:pond) }
    world.step(is_sun_held: true)
    watch.step(world)
    phase = Survey(world, watch).phase
    if phases.last() != phase { phases.push(phase) }
  }

  // The new water has no oxygen, and freezes before any can reach its bottom.
  expect phases == [:frozen, :dry, :stale, :partly_frozen, :frozen]
}

test "layers that are wearing away in a mild fall aren't said to be forming" {
  set_time_limit(10m)

  var world = World()
  hold_sun_at(edit world, 0.7, 1000)
  expect survey_of(world).phase == :layered
}

test "a headline about ice or a stirred bottom is never left up, and one about layers can wait" {
  for other in Phase.all {
    for shown in [Phase.frozen, :partly_frozen, :turning_over, :mixed] {
      expect is_urgent(shown, other) == (other != shown)
    }

    for now in [Phase.frozen, :partly_frozen, :dry] {
      expect is_urgent(other, now) == (other != now)
    }
  }

  expect not is_urgent(:warming, :layered) and not is_urgent(:layered, :stale)
}
