// Draws rulings that a coach could make on a drawn session.
import random { Rng }
import ./breaks { Break }
import ./drawn { Drawn }
import ./ruling_file { Ruling, Verdict }
import ./rulings { Rulings }
import ./session { Session }
import ./track { sprint_speeds }

pub fn session_under(rows: [Ruling], drawn: Drawn) -> Session {
  track = drawn.track()
  ruled = Rulings(rows, track, sprint_speeds) catch _ { panic("these rulings don't clash") }
  Session(drawn.given, drawn.starters, track, sprint_speeds, ruled)
}

pub fn breaks_ruled(verdict: Verdict, rows: [Ruling]) -> List<Break> {
  rows.filter(row => row.verdict == verdict).flat_map(row => row.breaks)
}

pub fn as_csv(rows: [Ruling], drawn: Drawn) -> Text {
  var text = "ruling,breaks\n"
  for row in rows {
    places = row.breaks.map(event => "{drawn.metres[event.gate]}@{event.tick}")
    text.add("{row.verdict.name},{places.join(" ")}\n")
  }

  text
}

// A section has to go forward, at 3 to 12.5 m/s.
pub fn is_section(from: Break, to: Break, drawn: Drawn) -> Bool {
  positions = drawn.track().positions
  centimetres = positions[to.gate].units - positions[from.gate].units
  ticks = to.tick - from.tick
  ticks > 0 and 300 * ticks <= centimetres * 10_000 <= 1250 * ticks
}

// A confirmed run is any chain of breaks, so it may take hands, walkers and parts of other runs.
pub fn draw_rulings(edit rng: Rng, drawn: Drawn) -> List<Ruling> {
  var rows = List<Ruling>(), named = Set<Break>()
  for first in drawn.given {
    if named.has(first) or rng.chance(0.8) { continue }
    var chain: List<Break> = [first]
    for next in drawn.given {
      if not named.has(next)
          and is_section(chain[chain.size - 1], next, drawn)
          and rng.chance(0.7) {
        chain.push(next)
      }
    }

    verdict: Verdict = if chain.size > 1 and rng.chance(0.7) { :confirm } else { :drop }
    named.extend(chain)
    rows.push(Ruling { line: 0, verdict, breaks: chain })
  }

  for attempt in session_under(rows, drawn).attempts {
    while rng.chance(0.2) {
      event = attempt.run.breaks[rng.below(attempt.run.breaks.size)]
      rows.push(Ruling { line: 0, verdict: :void, breaks: [event] })
    }
  }

  rng.shuffle(edit rows)
  rows
}
