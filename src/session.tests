import random
import ./drawn { Drawn, draw }
import ./drawn_rulings { draw_rulings, breaks_ruled, session_under }
import ./ruling_file { Ruling }
import ./samples { hit, in_time_order, sprint, thirty_metres, track_of, walk_back, without_gate }
import ./track { sprint_speeds }

fn session_of(given: [Break], names: [Str], rows: [Ruling] = []) -> Session {
  starters = names.map(athlete => Starter { athlete, start: none })
  ruled = Rulings(rows, thirty_metres(), sprint_speeds) catch _ {
    panic("these rulings don't clash")
  }

  Session(in_time_order(given), starters, thirty_metres(), sprint_speeds, ruled)
}

fn doubts_of(given: [Break], rows: [Ruling] = []) -> List<Doubt> {
  [attempt] = session_of(given, ["Keisha"], rows).attempts else panic("there should be one run")
  attempt.doubts
}

test "one missed gate in the middle is no reason for doubt, but other misses are" {
  expect doubts_of(sprint(0)) == []
  expect doubts_of(without_gate(sprint(0), each(1, 2))) == []
  expect doubts_of(sprint(0)[1..]) == [:missed_start]
  expect doubts_of(sprint(0)[..3]) == [:missed_finish]
  expect doubts_of([sprint(0)[0], sprint(0)[3]]) == [:missed_gates]
}

test "a start that may be someone else's is doubted, and a flying one isn't" {
  rest = without_gate(sprint(0), 0)
  expect doubts_of(rest + [Break { gate: 0, tick: 0, duration: 4095 }]) == [:stood_in_beam]
  expect doubts_of(rest + [hit(0, 700, 200)]) == [:odd_start]
  expect doubts_of(without_gate(sprint(1400), 0) + [hit(0, 0, 90)]) == [:odd_start]
  expect doubts_of(rest + [hit(0, 700, 32)]) == []
  expect doubts_of(sprint(0) + [hit(0, 400, 100)]) == [:contested]
}

test "an even pace after a slow first break is odd over 30 m, but not over more" {
  run = Run([hit(0, 0, 100), hit(1, 4000, 30), hit(2, 8000, 30)])
  expect has_odd_start(run, track_of("0,30,60"))
  expect not has_odd_start(run, track_of("0,31,62"))
}

test "a run that ends with a break as long as a walker's is doubted" {
  jog = List.filled_by(4, gate => hit(gate, 3000 * gate, 85))
  expect doubts_of(jog) == [:slow_finish]
}

test "a starter with no run, and a run with no starter, are both kept" {
  short = session_of(sprint(0), ["Keisha", "Dane"])
  expect short.absent.map(starter => starter.athlete) == ["Dane"]
  expect short.attempts
    == [Attempt { run: Run(sprint(0)), row: 0, athlete: "Keisha", doubts: [:unsure_name] }]
  expect session_of(sprint(0), []).attempts
    == [Attempt { run: Run(sprint(0)), row: none, athlete: none, doubts: [:unsure_name] }]
}

test "two partial runs leave the other names sure if they share a gate, or are far apart" {
  (first_gate, start, is_sure) = each((1, 50_000, true), (2, 56_950, false), (2, 56_951, true))
  given = sprint(0) + sprint(30_000)[..2] + sprint(start)[first_gate..]
  expect session_of(given, ["Keisha", "Dane", "Ann"]).attempts[0].doubts.is_empty() == is_sure
}

fn drop(given: [Break]) -> Ruling { Ruling { line: 2, verdict: :drop, breaks: given } }

test "a dropped bystander is no rival, and makes no hand of the sprinter" {
  bystander = each(hit(0, 400, 100), hit(0, 700, 200), hit(3, 5000, 150))
  expect doubts_of(sprint(1000) + [bystander]) != []
  found = session_of(sprint(1000) + [bystander], ["Keisha"], [drop([bystander])])
  expect found.attempts == session_of(sprint(1000), ["Keisha"]).attempts
  expect found.discards == [Discard { event: bystander, reason: :dropped }]
}

fn confirm(given: [Break]) -> Ruling { Ruling { line: 2, verdict: :confirm, breaks: given } }

test "confirming a run settles a rival, an odd start and a slow finish" {
  (run, others, doubt) = each<(List<Break>, List<Break>, Doubt)>(
    (sprint(0), [hit(0, 400, 100)], Doubt.contested),
    ([hit(0, 700, 200)] + sprint(0)[1..], [], Doubt.odd_start),
    (List.filled_by(4, gate => hit(gate, 3000 * gate, 85)), [], Doubt.slow_finish),
  )
  expect doubts_of(run + others) == [doubt]
  expect doubts_of(run + others, [confirm(run)]) == []
}

test "confirming a run doesn't settle missed gates, a blocked beam or a guessed name" {
  (run, doubt) = each(
    (without_gate(sprint(0), 0), Doubt.missed_start),
    (without_gate(sprint(0), 3), Doubt.missed_finish),
    (without_gate(without_gate(sprint(0), 1), 2), Doubt.missed_gates),
    ([Break { gate: 0, tick: 0, duration: 4095 }] + sprint(0)[1..], Doubt.stood_in_beam),
  )
  expect doubts_of(run, [confirm(run)]) == [doubt]
  expect session_of(run, [], [confirm(run)]).attempts[0].doubts == [doubt, :unsure_name]
}

test "confirming part of a track leaves the names that go by the count as guesses" {
  (early, late) = (sprint(30_000)[..2], sprint(50_000)[2..])
  rows = each<List<Ruling>>([confirm(early)], [confirm(late)], [confirm(early), confirm(late)])
  found = session_of(sprint(0) + early + late, ["Keisha", "Dane", "Ann"], rows)
  expect found.attempts.map(attempt => attempt.doubts.has(:unsure_name)) == [true, true, true]
}

test "two runs leave names as guesses if they break any gate within 0.25 s, even if confirmed" {
  (gate, gap) = (each(0..4), each(2500, 2501))
  behind = sprint(10_000).map(event => {
    Break { ..event, tick: event.tick + if event.gate == gate { gap } else { 3000 } }
  })

  rows = each<List<Ruling>>([], [confirm(behind)], [confirm(sprint(10_000)), confirm(behind)])
  found = session_of(sprint(0) + sprint(10_000) + behind, ["Keisha", "Dane", "Ann"], rows)
  expect found.attempts.map(attempt => attempt.doubts.has(:unsure_name))
    == List.filled(3, gap == 2500)
}

test "a confirmed run may have a hand and a walker's break" {
  run: List<Break> = [hit(0, 14_000, 5), walk_back(0)[2], hit(2, 17_200, 30), hit(3, 18_400, 28)]
  given = walk_back(0) + without_gate(run, 1)
  found = session_of(given, ["Keisha"], [confirm(run)])
  expect found.attempts
    == [Attempt { run: Run(run), row: 0, athlete: "Keisha", is_confirmed: true, doubts: [] }]
  expect found.discards
    == without_gate(walk_back(0), 1).map(event => Discard { event, reason: :walking_back })
}

test "confirming either of two close runs clears both" {
  given = sprint(0) + sprint(400)
  expect session_of(given, ["Keisha", "Dane"]).attempts.map(attempt => attempt.doubts)
    == [[:contested], [:contested]]
  found = session_of(given, ["Keisha", "Dane"], [confirm(sprint(each(0, 400)))])
  expect found.attempts.map(attempt => attempt.run.breaks) == [sprint(0), sprint(400)]
  expect found.attempts.all(attempt => attempt.doubts.is_empty())
}

test "a briefer break beside a confirmed one is still a hand, or may be one" {
  (lasting, breaks_kept, doubts) =
    each<(Int, Int, List<Doubt>)>((60, 3, []), (45, 4, [:contested, :unsure_name]))
  ahead = sprint(0)[..2] + [hit(2, 3360, lasting), hit(3, 4200, 28)]
  behind = session_of(ahead + sprint(400), ["Keisha", "Dane"], [confirm(ahead)]).attempts[1]
  expect behind.run.breaks.size == breaks_kept and behind.doubts == doubts
}

test "confirming a run doesn't change its turn, even if another left on the same tick" {
  // Going by its one section, this run left with the other.
  part: List<Break> = [hit(2, 6000, 30), hit(3, 9000, 30)]
  rows = each<List<Ruling>>(
    [confirm(part)],
    [confirm(sprint(0))],
    [confirm(part), confirm(sprint(0))],
    [confirm(sprint(0)), confirm(part)],
    [],
  )
  expect session_of(sprint(0) + part, [], rows).attempts.map(attempt => attempt.run.breaks)
    == [sprint(0), part]
}

fn void(given: [Break]) -> Ruling { Ruling { line: 2, verdict: :void, breaks: given } }

test "a void by any of a run's breaks adds one last doubt, and changes nothing else" {
  given = sprint(0) + sprint(400) + sprint(9000)
  names = ["Keisha", "Dane", "Ann"]
  var expected = session_of(given, names)
  expected.attempts[0].doubts = [:contested, :voided]
  named = each(sprint(0))
  rows = each<List<Ruling>>([void([named])], [void([named, named]), void(sprint(0))])
  expect session_of(given, names, rows) == expected
}

fn check_drops(rows: [Ruling], drawn: Drawn) {
  dropped = breaks_ruled(:drop, rows)
  var found = session_under(rows, drawn)
  expect found.discards.filter(discard => discard.reason is :dropped).map(discard => discard.event)
    == drawn.given.filter(event => dropped.has(event))

  found.discards.retain(discard => discard.reason is not :dropped)
  unrecorded = Drawn { ..drawn, given: drawn.given.filter(event => not dropped.has(event)) }
  expect found == session_under(rows.filter(row => row.verdict is not :drop), unrecorded)
}

fn check_confirms(rows: [Ruling], drawn: Drawn) {
  found = session_under(rows, drawn)
  confirmed = found.attempts.filter(attempt => attempt.is_confirmed)
  expect Set.of(confirmed.map(attempt => attempt.run.breaks))
    == Set.of(rows.filter(row => row.verdict is :confirm).map(row => row.breaks))
  for attempt in confirmed {
    expect not attempt.doubts.any(doubt => doubt is :contested | :odd_start | :slow_finish)
  }

  // Unless a confirmed break may be the body to some hand, the rest is as if it had been dropped.
  held = breaks_ruled(:confirm, rows)
  rest = drawn.given.filter(event => not held.has(event))
  if held.any(body => rest.any(event => could_be_its_hand(event, body))) { return }
  without = session_under(rows.filter(row => row.verdict is not :confirm) + [drop(held)], drawn)
  expect unnamed(found.attempts.filter(attempt => not attempt.is_confirmed))
    == unnamed(without.attempts)
  expect found.discards == without.discards.filter(discard => not held.has(discard.event))
}

// A break under 12 ms is a hand wherever it is.
fn could_be_its_hand(event: Break, body: Break) -> Bool {
  event.gate == body.gate
    and 120 <= event.duration < body.duration
    and (event.tick - body.tick).abs() <= 3 * body.duration
}

fn unnamed(attempts: [Attempt]) -> List<(Run, List<Doubt>)> {
  attempts.map(attempt => (attempt.run, attempt.doubts.filter(doubt => doubt is not :unsure_name)))
}

fn check_voids(rows: [Ruling], drawn: Drawn) {
  var expected = session_under(rows.filter(row => row.verdict is not :void), drawn)
  for edit attempt in expected.attempts {
    if breaks_ruled(:void, rows).any(event => attempt.run.breaks.has(event)) {
      attempt.doubts.push(:voided)
    }
  }

  expect session_under(rows, drawn) == expected
}

fn check_rulings(seed: Int) -> Session {
  drawn = draw(seed)
  var rng = random.new(seed)
  var rows = draw_rulings(edit rng, drawn)
  check_drops(rows, drawn)
  check_confirms(rows, drawn)
  check_voids(rows, drawn)

  found = session_under(rows, drawn)
  rng.shuffle(edit rows)
  expect session_under(rows, drawn) == found
  found
}

test "each ruling does just what it says, in any order" (seed: Int) { _ = check_rulings(seed) }

test "each ruling does just what it says, in a thousand sessions with every mix of rulings" {
  sessions = List.filled_by(1000, seed => check_rulings(seed))
  expect sessions.count(found => found.discards.any(discard => discard.reason is :dropped)) >= 50
  attempts = sessions.flat_map(found => found.attempts)
  for is_confirmed in [false, true] {
    for doubts in [List<Doubt>(), [:voided], [:unsure_name, :voided]] {
      expect attempts.count(found => found.is_confirmed == is_confirmed and found.doubts == doubts)
        >= 10
    }
  }
}

// Compares every two runs of a session, to work out which of its names are sure. Returns whether
// some are out of order while a name is still sure.
fn check_names(seed: Int) -> Bool {
  drawn = draw(seed, longest_gap: 15)
  var rng = random.new(seed)
  attempts = session_under(draw_rulings(edit rng, drawn), drawn).attempts
  (found, track) = (attempts.map(attempt => attempt.run), drawn.track())
  ticks = found.map(run => run.departure(track))
  swapped = departures.model_swapped(found)
  groups = departures.model_groups(found, track)
  sure = naming.model_sure_names(drawn.starters, ticks, track.longest_run_up(), swapped, groups)
  for index, attempt in attempts {
    expect attempt.doubts.has(:unsure_name) != (attempt.row is some(row) and sure.has((row, index)))
  }

  not swapped.is_empty() and not sure.is_empty()
}

test "on a crowded track, the sure names are those of a plain model" (seed: Int) {
  _ = check_names(seed)
}

test "the sure names are a plain model's in 5,000 sessions, some with runs out of order" {
  expect List.filled_by(5000, seed => check_names(seed)).count(is_mixed => is_mixed) >= 50
}
