// Draws untidy sessions of any shape, for the rules that have to hold whatever the gates saw.
import random { Rng }
import ./breaks { Break, max_duration, max_gates }
import ./samples { in_time_order, track_of }
import ./start_list { Starter }
import ./track { Track }

// `metres` has each gate's distance, as the coach would type it.
pub data Drawn { metres: List<Text>, given: List<Break>, starters: List<Starter> }

pub fn Drawn.track(self) -> Track { track_of(@metres.join(",")) }

// Some of these look like the report's own lines.
const names: List<Text> = ["Ann", "Dane Brown", "Zoë", "Run 1 at 0:00: Ann", "total", "Discarded:"]

// Athletes leave up to `longest_gap` seconds apart.
pub fn draw(seed: Int, longest_gap: Int = 90) -> Drawn {
  var rng = random.new(seed)
  halves = draw_half_metres(edit rng)
  var given = List<Break>(), starters = List<Starter>(), second = rng.below(1700)
  for _ in 0..rng.below(7) {
    second += rng.between(1, longest_gap)
    given.append(draw_sprint(edit rng, halves, second * 10_000))
    if rng.chance(0.3) {
      given.append(draw_walk(edit rng, halves, (second + 20) * 10_000))
    }

    while rng.chance(0.3) {
      tick = second * 10_000 + rng.below(150_000)
      given.push(Break {
        gate: rng.below(halves.size),
        tick,
        duration: rng.between(1, max_duration),
      })
    }

    if rng.chance(0.9) {
      athlete = names[rng.below(names.size)]
      starters.push(Starter {
        athlete,
        start: if rng.chance(0.5) { second * 10_000 } else { none },
      })
    }
  }

  Drawn { metres: halves.map(half => "{F64(half) / 2.0}"), given: recordable(given), starters }
}

fn draw_half_metres(edit rng: Rng) -> List<Int> {
  var halves: List<Int> = [if rng.chance(0.7) { 0 } else { rng.below(80) }]
  most = if rng.chance(0.8) { 5 } else { max_gates }
  for gate in 1..rng.between(2, most) { halves.push(halves[gate - 1] + rng.between(5, 60)) }
  halves
}

fn draw_sprint(edit rng: Rng, halves: [Int], start: Int) -> List<Break> {
  pace = rng.between(450, 900)
  miss_rate = if rng.chance(0.3) { 0.5 } else { 0.05 }
  var given = List<Break>()
  for gate, half in halves {
    if rng.chance(miss_rate) { continue }
    tick = start + (half - halves[0]) * pace + rng.below(300)
    given.push(Break { gate, tick, duration: rng.between(200, 450) })
    if rng.chance(0.3) {
      given.push(Break { gate, tick: tick + 600, duration: rng.between(1, 130) })
    }
  }

  given
}

fn draw_walk(edit rng: Rng, halves: [Int], start: Int) -> List<Break> {
  pace = rng.between(2500, 5000)
  List.filled_by(halves.size, gate => {
    Break {
      gate,
      tick: start + (halves[halves.size - 1] - halves[gate]) * pace,
      duration: pace / 2,
    }
  })
}

// A gate can't record a break while its beam is already broken.
fn recordable(given: [Break]) -> List<Break> {
  var kept = List<Break>()
  for event in in_time_order(given) {
    if kept.all(other => other.gate != event.gate or other.end() <= event.tick) { kept.push(event) }
  }

  kept
}
