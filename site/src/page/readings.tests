import ../draw/stage { Stage }
import ../rules/lake { Lake }
import ../sim/basin { Shape }
import ../sim/world { step_seconds }
import ./session { Order, Session }

const window = Stage(1600, 1000)

test "the pointer's numbers are on the same side of each limit as its verdict" {
  edge = Cell { heat: 1_800_000, oxygen: 500_000 }
  expect findings(edge) == ["18.0 °C", "5.0 mg/L oxygen", "Good for trout"]
  expect findings(Cell { ..edge, heat: 1_804_000 })
    == ["18.1 °C", "5.0 mg/L oxygen", "Too warm for trout"]
  expect findings(Cell { ..edge, oxygen: 496_000 })
    == ["18.0 °C", "4.9 mg/L oxygen", "Too stale for trout"]
}

test roll_call {
  Census { alive: 13, heat: 0, stale_water: 0, stranded: 0 } => "13 of 13 trout alive."
  Census { alive: 9, heat: 3, stale_water: 1, stranded: 0 }  => "9 of 13 trout alive. Lost: 3 to heat, 1 to stale water."
  Census { alive: 0, heat: 7, stale_water: 4, stranded: 2 }  => "0 of 13 trout alive. Lost: 7 to heat, 4 to stale water, 2 stranded."
  Census { alive: 0, heat: 1, stale_water: 0, stranded: 12 } => "0 of 13 trout alive. Lost: 1 to heat, 12 stranded."
}

fn tenths_in(finding: Str) -> Int {
  finding.cut(' ').0.replace(".", "").to_int() else panic("not a number")
}

// Each is drawn from a third of a degree or a milligram on either side of its limit.
test "anyone who judges water by the pointer's numbers reaches its verdict" (
  warmer: i16,
  fresher: i16,
) {
  cell = Cell { heat: 1_800_000 + Int(warmer), oxygen: 500_000 + Int(fresher) }
  [heat, oxygen, verdict] = findings(cell) else panic("there are three findings")
  expect (verdict == "Too warm for trout") == (tenths_in(heat) > 180)
  expect (verdict == "Good for trout") == (tenths_in(heat) <= 180 and tenths_in(oxygen) >= 50)
  expect (tenths_in(heat) * 10_000 - cell.heat).abs() < 10_000
  expect (tenths_in(oxygen) * 10_000 - cell.oxygen).abs() < 10_000
}

fn headline_of(session: Session) -> Str { headline(session.survey().phase) }

fn bottom_of(session: Session) -> Cell {
  session.survey().sounding?.bottom else panic("the lake is dry")
}

// Runs the lake at normal speed, and returns its headline after each step.
fn run(edit session: Session, seconds: Int, is_held: Bool = false) -> List<Text> {
  var headlines = List<Text>()
  for _ in 0..seconds * 60 {
    session.advance(step_seconds, is_held, window)
    headlines.push(headline_of(session))
  }

  headlines
}

test "in fall and in spring, the lake isn't said to turn over until its bottom has oxygen" {
  set_time_limit(10m)

  var session = Session()
  _ = run(edit session, 27)
  expect headline_of(session) == "The bottom is still stale"
  expect explanation(session.survey().phase)
    == "Top and bottom are close in temperature, but fresh water hasn't reached the bed."

  _ = run(edit session, 34 - 27)
  expect headline_of(session) == "The lake turns over"
  expect bottom_of(session).oxygen_per_liter() > 3.0

  _ = run(edit session, 88 - 34)
  expect headline_of(session) == "The bottom is still stale"
}

test "a pond is said to be stirred to the bottom, and never to be too shallow for layers" {
  set_time_limit(10m)

  var session = Session()
  session.obey(:reshape(:pond), window)
  headlines = run(edit session, 10)
  expect headlines.last() == "Stirred to the bottom" and not headlines.has("Too shallow for layers")
}

const partial = "Ice covers part of the lake"

test "the headline settles when the season is held where ice comes and goes" {
  set_time_limit(10m)

  var session = Session()
  session.obey(:set_sun(10.0 / 50.0), window)
  headlines = run(edit session, 120, is_held: true)
  first = headlines.find(partial) else panic("no ice came")
  var changes = 0
  for k in first + 1..headlines.size {
    if headlines[k] != headlines[k - 1] { changes += 1 }
  }

  expect changes <= 4
}

// What a lake's ice is like after one step: how many columns have any, of how many that are wet.
data Ice { iced: Int, wet: Int }

fn ice_on(lake: Lake) -> Ice {
  Ice {
    iced: lake.columns.count(column => column.is_frozen()),
    wet: lake.columns.count(column => column.depth() > 0),
  }
}

// The README's rule, worked out from the whole history. It's none if the ice isn't the headline.
fn ice_headline(history: [Ice], shown: Str) -> Str? {
  now = history[history.size - 1]
  if now.wet == 0 { return "The lake is gone" }
  if shown == "Sealed under ice" {
    return if now.iced == now.wet { "Sealed under ice" } else { partial }
  }

  if shown != partial {
    return if now.iced * 2 > now.wet { partial } else { none }
  }

  if history.size <= 60 { return partial }
  last_second = history[history.size - 61..]
  if last_second.all(ice => ice.iced == ice.wet) { return "Sealed under ice" }
  if last_second.all(ice => ice.iced == 0) { none } else { partial }
}

// The sun is held where ice comes and goes, then low enough to seal the lake, and then to thaw it.
test "on every step, the headline about ice follows from the last one and the past second" {
  set_time_limit(10m)

  var session = Session(), history = List<Ice>(), shown: Text = headline_of(session)
  session.obey(:reshape(each(Shape.deep, Shape.pond)), window)
  for (notch, seconds) in [(each(10, 11), 40), (0, 10), (40, 10)] {
    session.obey(:set_sun(F64(notch) / 50.0), window)
    for _ in 0..seconds * 60 {
      session.advance(step_seconds, true, window)
      history.push(ice_on(session.world.lake))
      expected = ice_headline(history, shown)
      now = headline_of(session)
      expect expected == if now == partial or now == "Sealed under ice" { now } else { none }
      shown = now
    }
  }

  expect history.any(ice => ice.iced == ice.wet) and history[history.size - 1].iced == 0
}
