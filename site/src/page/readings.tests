import ../draw/stage { Stage }
import ../sim/world { step_seconds }
import ./session { Order, Session }

const window = Stage(1600, 1000)

test "the pointer's numbers are on the same side of each limit as its verdict" {
  edge = Cell { heat: 1_800_000, oxygen: 500_000 }
  expect findings(edge) == ["18.0 °C", "5.0 mg/L oxygen", "Good for trout"]
  expect findings(Cell { ..edge, heat: 1_804_000 })
    == ["18.1 °C", "5.0 mg/L oxygen", "Too warm for trout"]
  expect findings(Cell { ..edge, oxygen: 496_000 })
    == ["18.0 °C", "4.9 mg/L oxygen", "Too stale for trout"]
}

fn tenths_in(finding: Str) -> Int {
  finding.cut(' ').0.replace(".", "").to_int() else panic("not a number")
}

// Each is drawn from a third of a degree or a milligram on either side of its limit.
test "anyone who judges water by the pointer's numbers reaches its verdict" (
  warmer: i16,
  fresher: i16,
) {
  cell = Cell { heat: 1_800_000 + Int(warmer), oxygen: 500_000 + Int(fresher) }
  [heat, oxygen, verdict] = findings(cell) else panic("there are three findings")
  expect (verdict == "Too warm for trout") == (tenths_in(heat) > 180)
  expect (verdict == "Good for trout") == (tenths_in(heat) <= 180 and tenths_in(oxygen) >= 50)
  expect (tenths_in(heat) * 10_000 - cell.heat).abs() < 10_000
  expect (tenths_in(oxygen) * 10_000 - cell.oxygen).abs() < 10_000
}

fn headline_of(session: Session) -> Str { headline(session.survey().phase) }

fn bottom_of(session: Session) -> Cell {
  session.survey().sounding?.bottom else panic("the lake is dry")
}

// Runs the lake at normal speed, and returns its headline after each step.
fn run(edit session: Session, seconds: Int, is_held: Bool = false) -> List<Text> {
  var headlines = List<Text>()
  for _ in 0..seconds * 60 {
    session.advance(step_seconds, is_held, window)
    headlines.push(headline_of(session))
  }

  headlines
}

test "in fall and in spring, the lake isn't said to turn over until its bottom has oxygen" {
  set_time_limit(10m)

  var session = Session()
  _ = run(edit session, 27)
  expect headline_of(session) == "The bottom is still stale"
  expect explanation(session.survey().phase)
    == "Top and bottom are close in temperature, but fresh water hasn't reached the bed."

  _ = run(edit session, 34 - 27)
  expect headline_of(session) == "The lake turns over"
  expect bottom_of(session).oxygen_per_liter() > 3.0

  _ = run(edit session, 88 - 34)
  expect headline_of(session) == "The bottom is still stale"
}

test "a pond is said to be stirred to the bottom, and never to be too shallow for layers" {
  set_time_limit(10m)

  var session = Session()
  session.obey(:reshape(:pond), window)
  headlines = run(edit session, 10)
  expect headlines.last() == "Stirred to the bottom" and not headlines.has("Too shallow for layers")
}

const partial = "Ice covers part of the lake"

test "the headline settles when the season is held where ice comes and goes" {
  set_time_limit(10m)

  var session = Session()
  session.obey(:set_sun(10.0 / 50.0), window)
  headlines = run(edit session, 120, is_held: true)
  first = headlines.find(partial) else panic("no ice came")
  var changes = 0
  for k in first + 1..headlines.size {
    if headlines[k] != headlines[k - 1] { changes += 1 }
  }

  expect changes <= 4
}
