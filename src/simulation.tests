// Makes up sessions from the way that bodies move, and compares what's found with what happened.
import random { Rng }
import ./breaks { Break, max_duration }
import ./ruling_file { Ruling }
import ./rulings { Rulings }
import ./samples { in_time_order, track_of, without_gate }
import ./session { Attempt, Session }
import ./start_list { Starter }
import ./track { Track, sprint_speeds }

// What really happened. `runners` has the name of the athlete who made each of the runs, and
// `confirmed` has those that the coach confirms.
type World {
  track: Track,
  rng: Rng,
  all: List<Break> = [],
  starters: List<Starter> = [],
  runs: List<List<Break>> = [],
  runners: List<Text> = [],
  confirmed: List<List<Break>> = [],
}

fn World.new(positions: Str, seed: Int) -> World {
  World { track: track_of(positions), rng: random.new(seed) }
}

// Adds a row to the start list. The next sprint is this athlete's, unless another is entered first.
fn World.enter_athlete(edit self, start: F64? = none) {
  @starters.push(Starter { athlete: "{@starters.size}", start: start.map(ticks) })
}

fn World.credit(edit self, run: [Break]) {
  runner = @starters.last() else panic("an athlete is entered before they run")
  @runners.push(runner.athlete)
  @runs.push(run)
}

// Returns what the program makes of these breaks.
fn World.session(self, given: [Break]) -> Session {
  rows = @confirmed.map(breaks => Ruling { line: 2, verdict: :confirm, breaks })
  ruled = Rulings(rows, @track, sprint_speeds) catch _ { panic("these are true runs") }
  Session(in_time_order(given), @starters, @track, sprint_speeds, ruled)
}

fn trusted_in(found: Session) -> List<Attempt> {
  found.attempts.filter(attempt => attempt.doubts.is_empty())
}

fn World.between(edit self, low: F64, high: F64) -> F64 { low + (high - low) * @rng.float() }

fn World.metres(self, gate: Int) -> F64 { F64(@track.positions[gate].units) / 100.0 }

fn ticks(seconds: F64) -> Int {
  (seconds * 10_000.0).round().to_int() else panic("it's finite")
}

// Something `depth` metres deep passes a gate.
fn World.pass(edit self, gate: Int, at: F64, depth: F64, speed: F64) -> Break {
  event = Break { gate, tick: ticks(at), duration: min(ticks(depth / speed), max_duration) }
  @all.push(event)
  event
}

// The athlete sets off half a metre behind the line, and closes on their top speed exponentially.
// From `eases_at` metres on, they drop to a jog in the same way.
fn World.add_sprint(edit self, start: F64, eases_at: F64 = F64.infinity()) {
  top_speed = @between(6.0, 11.0)
  depth = @between(0.2, 0.32)
  var now = start, position = -0.5, speed = 0.0, run = List<Break>()
  for gate in 0..@track.positions.size {
    while position < @metres(gate) {
      wanted = if position < eases_at { top_speed } else { 0.3 * top_speed + 1.3 }
      speed += (wanted - speed) * 0.002
      position += speed * 0.002
      now += 0.002
    }

    // Each run is seen at least twice, or nothing could find it.
    if gate - run.size < @track.positions.size - 2 and @rng.chance(0.04) { continue }
    run.push(@pass(gate, now, depth, speed))
    if @rng.chance(0.5) { _ = @pass(gate, now - 0.3 / speed, 0.07, speed) }
    if @rng.chance(0.3) { _ = @pass(gate, now + (depth + 0.2) / speed, 0.07, speed) }
  }

  @credit(run)
}

// Half of these athletes ease off before the finish.
fn World.add_easing_sprint(edit self, start: F64) {
  eases_at = @between(0.0, 2.0 * @metres(@track.finish()))
  @add_sprint(start, eases_at)
}

// Half of the walkers step aside before the start line.
fn World.add_walk_back(edit self, start: F64) {
  speed = @between(0.9, 2.2)
  depth = @between(0.2, 0.32)
  last_gate = @rng.below(2)
  for gate in last_gate..@track.positions.size {
    walked = @metres(@track.finish()) - @metres(gate)
    _ = @pass(gate, start + walked / speed, depth, speed)
  }
}

// Twelve athletes leave about `interval` seconds apart, and some walk back while others run.
fn simulated(positions: Str, interval: F64, seed: Int) -> (World, Session) {
  var world = World(positions, seed)
  for turn in 0..12 {
    start = F64(turn) * interval + world.between(0.0, interval / 5.0)
    world.enter_athlete()
    world.add_sprint(start)
    rest = world.between(20.0, 40.0)
    if world.rng.chance(0.5) { world.add_walk_back(start + rest) }
  }

  found = world.session(world.all)
  (world, found)
}

// Checks that each run that's beyond doubt has only its own athlete's breaks, and counts those
// runs.
fn count_trusted(world: World, found: Session) -> Int {
  trusted = trusted_in(found)
  for attempt in trusted {
    truth = world.runs[attempt.athlete?.to_int() else panic("a trusted run has a name")]
    expect attempt.run.breaks.all(event => truth.has(event))
  }

  trusted.size
}

// Returns how many runs are beyond doubt, for every 100 that both the start and the finish saw.
fn percent_trusted(positions: Str, interval: F64) -> Int {
  var trusted = 0, timed = 0
  for seed in 0..100 {
    (world, found) = simulated(positions, interval, seed)
    timed += world.runs.count(run => run[0].gate == 0 and run.last()?.gate == world.track.finish())
    trusted += count_trusted(world, found)
  }

  100 * trusted / timed
}

test "with room between athletes, most runs are trusted, and all of those are right" {
  expect percent_trusted(each("0,10,20,30", "0,5,10,20,40"), 10.0) >= 90
  expect percent_trusted(each("0,10,20,30", "0,10,30,60,80,100"), 30.0) >= 95
  expect percent_trusted("0,30,60", 30.0) >= 85
  expect percent_trusted("0,40", 30.0) >= 65
}

test "on a crowded track, no trusted run is wrong" {
  positions = each("0,10,20,30", "0,5,10,20,40", "0,30,60", "0,10,30,60,80,100", "0,40")
  expect percent_trusted(positions, each(1.5, 4.0)) < 100
}

test "no trusted time is wrong in the sessions that once gave one" {
  (positions, interval, seed) = each(
    ("0,40", 4.0, 41),                 // A walker's break ended a run.
    ("0,40", 4.0, 581),                // So did a jogger's.
    ("0,30,60", 10.0, 298),            // A walker's break filled a missed start.
    ("0,10,30,60,80,100", 4.0, 838),   // Two runs swapped endings.
    ("0,10,30,60,80,100", 4.0, 3065),  // The true finish was taken for a walker's hand.
  )
  (world, found) = simulated(positions, interval, seed)
  expect count_trusted(world, found) < 12
}

// Someone crosses one beam, at anything from a shuffle to a jog. A gate can't record them while its
// beam is already broken.
fn World.add_bystander(edit self, gate: Int, at: F64) {
  event = Break { gate, tick: ticks(at), duration: ticks(@between(0.2, 0.32) / @between(0.8, 4.0)) }
  is_clear = @all.all(other => {
    other.gate != gate or other.end() <= event.tick or event.end() <= other.tick
  })

  if is_clear { @all.push(event) }
}

test "a bystander never changes a trusted time, if every gate saw the sprinter" (seed: Int) {
  var rng = random.new(seed)
  for positions in ["0,10", "0,40", "30,40", "0,30,60", "20,30,40", "0,5,10,20,40"] {
    for spread in [0.3, 1.5, 15.0] {
      var world = World(positions, rng.below(1 << 32))
      world.enter_athlete()
      world.add_sprint(20.0)
      truth = world.runs[0]
      if truth.size < world.track.positions.size { continue }
      passed = truth[rng.below(truth.size)]
      world.add_bystander(passed.gate, F64(passed.tick) / 10_000.0 + world.between(-spread, spread))

      for attempt in trusted_in(world.session(world.all)) {
        // A sprinter who passes right beside the bystander may be left with a blank there.
        expect attempt.run.breaks == truth or attempt.run.breaks == without_gate(truth, passed.gate)
        expect attempt.run.total() == truth[truth.size - 1].tick - truth[0].tick
      }
    }
  }
}

// Says of each trusted run whether it has its own athlete's name.
fn World.judge_names(self) -> List<Bool> {
  trusted_in(@session(@all)).map(attempt => {
    turn = @runs.find_where(run => run.has(attempt.run.first())) else panic("someone ran it")
    attempt.athlete == @runners[turn]
  })
}

// Checks that every trusted run has its own athlete's name, and counts those runs.
fn count_well_named(world: World) -> Int {
  verdicts = world.judge_names()
  expect verdicts.all(is_right => is_right)
  verdicts.size
}

// Twelve athletes are listed with a start time that's up to 4 s out, and some may not run.
fn with_times(positions: Str, interval: F64, absence: F64, seed: Int) -> World {
  var world = World(positions, seed)
  for row in 0..12 {
    start = 10.0 + F64(row) * interval
    world.enter_athlete(start + world.between(-4.0, 4.0))
    if not world.rng.chance(absence) { world.add_sprint(start) }
  }

  world
}

const run_ups: List<Text> = ["0,10,20", "10,20,30", "30,40", "60,70", "100,110,120"]

test "wherever the first gate stands, a start time names only its own athlete's run" (seed: Int) {
  for positions in run_ups {
    for interval in [10.0, 15.0, 30.0] {
      for absence in [0.0, 0.2] {
        _ = count_well_named(with_times(positions, interval, absence, seed))
      }
    }
  }
}

test "wherever the first gate stands, most runs that left on time are trusted" {
  positions = each(run_ups)
  (interval, absence) = each((10.0, 0.0), (45.0, 0.2))
  trusted =
    List.filled_by(50, seed => count_well_named(with_times(positions, interval, absence, seed)))
  expect F64(trusted.sum()) >= 0.85 * 600.0 * (1.0 - absence)
}

// Eight athletes leave 30 s apart. Some have a start time, some ease off and some don't run.
fn with_easing(positions: Str, share_timed: F64, seed: Int) -> World {
  var world = World(positions, seed)
  for row in 0..8 {
    start = 10.0 + F64(row) * 30.0
    is_timed = world.rng.chance(share_timed)
    world.enter_athlete(if is_timed { start } else { none })
    if not world.rng.chance(0.15) { world.add_easing_sprint(start) }
  }

  world
}

fn check_names_with_easing(seed: Int) {
  for positions in ["0,10,20,30", "0,30,60,80,100", "0,10,20,30,40,50,60", "30,40,50,60"] {
    for share_timed in [0.0, 0.3] {
      _ = count_well_named(with_easing(positions, share_timed, seed))
    }
  }
}

test "a trusted name is right if some athletes ease off and others are absent" (seed: Int) {
  check_names_with_easing(seed)
}

test "a trusted name is right if one part of a run lies between the gates of the other" {
  check_names_with_easing(-2067848601)
}

// One athlete has a start time but doesn't run, and an untimed neighbour goes at that time.
fn with_stand_in(positions: Str, interval: F64, seed: Int) -> World {
  var world = World(positions, seed)
  absent = world.rng.between(1, 4)
  stand_in = absent + if world.rng.chance(0.5) { 1 } else { -1 }
  for row in 0..6 {
    start = 10.0 + F64(if row == stand_in { absent } else { row }) * interval
    is_timed = row == absent or (row != stand_in and world.rng.chance(0.4))
    world.enter_athlete(if is_timed { start } else { none })
    if row != absent { world.add_easing_sprint(start) }
  }

  world
}

test "a trusted name is right if someone takes an absent athlete's time, and others ease off" {
  positions = each("0,10,20,30,40,50", "0,30,60,80,100")
  interval = each(20.0, 30.0)
  expect List
      .filled_by(500, seed => count_well_named(with_stand_in(positions, interval, seed)))
      .sum()
    >= 200
}

// A sprinter's hand leads them through some gates by up to half a metre, and may be nearly as deep
// as a slim chest. Those hands can make a run of their own.
fn World.add_sprint_with_hands(edit self, start: F64) {
  speed = @between(6.0, 9.0)
  var run = List<Break>()
  for gate in 0..@track.positions.size {
    now = start + @metres(gate) / speed + if gate == 0 { 0.0 } else { 0.6 }
    run.push(@pass(gate, now, if gate == 0 { 0.6 } else { 0.17 }, speed))
    if gate > 0 and @rng.chance(0.5) {
      run.push(@pass(gate, now - @between(0.15, 0.5) / speed, @between(0.07, 0.12), speed))
    }
  }

  @credit(run)
}

// Four athletes leave a minute apart, with their hands leading, and some don't run.
fn with_hands(positions: Str, seed: Int) -> World {
  var world = World(positions, seed)
  for row in 0..4 {
    world.enter_athlete()
    if not world.rng.chance(0.2) { world.add_sprint_with_hands(10.0 + 60.0 * F64(row)) }
  }

  world
}

test "a trusted name is right if hands make runs of their own, and some athletes are absent" {
  positions = each("0,10,20,30", "0,20,40", "0,10,20,30,40,50")
  expect List.filled_by(1000, seed => count_well_named(with_hands(positions, seed))).sum() >= 40
}

// Four athletes leave 8 s apart, and some ease off. The coach confirms some of their true runs.
fn with_confirms(positions: Str, seed: Int) -> World {
  var world = World(positions, seed)
  for row in 0..4 {
    world.enter_athlete()
    world.add_sprint(10.0 + 8.0 * F64(row), world.between(0.0, 200.0))
  }

  for run in copy world.runs {
    if world.rng.chance(0.5) { world.confirmed.push(run) }
  }

  world
}

// Returns the seeds below 1,000 whose sessions trust a wrong name, and checks that the others trust
// many names between them.
fn misnamed_after_confirms(positions: Str) -> List<Int> {
  var misnamed = List<Int>(), trusted = 0
  for seed in 0..1000 {
    verdicts = with_confirms(positions, seed).judge_names()
    if verdicts.has(false) { misnamed.push(seed) } else { trusted += verdicts.size }
  }

  expect trusted >= 1000
  misnamed
}

test "a trusted name is right after the coach confirms true runs, and many names are trusted" {
  expect misnamed_after_confirms(each("0,50,70,90", "0,30,60,80,100")) == []
}

// In that session, one athlete's breaks are shared out among two others' runs, which stay in order.
// README.md has it under "What can still fool it", and should lose it if this list becomes empty.
test "known limit: on one track, 1 session in 1,000 trusts a wrong name after true confirms" {
  expect misnamed_after_confirms("0,60,80,100") == [270]
}

// Someone walks back through these gates, with a hand swinging ahead and another behind. They pass
// `gate` at the time `at`. Returns the breaks that their hands make.
fn World.add_swinging_walk(edit self, gates: [Int], gate: Int, at: F64) -> List<Break> {
  speed = @between(0.6, 2.2)
  depth = @between(0.2, 0.32)
  var swings = List<Break>()
  for passed in gates {
    now = at + (@metres(gate) - @metres(passed)) / speed
    _ = @pass(passed, now, depth, speed)
    for offset in [-@between(0.1, 0.35), depth + @between(0.02, 0.25)] {
      swings.push(@pass(passed, now + offset / speed, 0.08, speed))
    }
  }

  swings
}

// Breaks that overlap at a gate are recorded as one.
fn World.recorded(self) -> List<Break> {
  var kept = List<Break>()
  for event in in_time_order(@all) {
    if kept.find_last_where(other => other.gate == event.gate and event.tick < other.end())
        is some(i) {
      kept[i].duration = (event.end() - kept[i].tick).clamp(kept[i].duration, max_duration)
    } else {
      kept.push(event)
    }
  }

  kept
}

const walked_tracks: List<Text> = ["0,10", "0,40", "30,40", "0,30,60", "0,10,20,30"]

test "whatever their pace, a walker's hands are discarded as hands" (seed: Int) {
  for positions in walked_tracks {
    var world = World(positions, seed)
    swings = world.add_swinging_walk(List.filled_by(world.track.positions.size, i => i), 0, 200.0)
    found = world.session(world.recorded())
    hands = found.discards.filter(discard => discard.reason is :hand)
    expect hands.map(discard => discard.event) == in_time_order(swings)
  }
}

test "a walker who meets a sprinter at a gate never changes a trusted time" (seed: Int) {
  var rng = random.new(seed)
  for positions in walked_tracks {
    for _ in 0..10 {
      var world = World(positions, rng.below(1 << 32))
      world.enter_athlete()
      world.add_sprint(200.0)
      truth = world.runs[0]
      if truth.size < world.track.positions.size { continue }
      met = truth[rng.below(truth.size)]

      // Past the first gate, they may only cross the lane.
      is_crossing = met.gate > 0 and rng.chance(0.5)
      gates =
        truth.map(event => Int(event.gate)).filter(gate => gate == met.gate or not is_crossing)
      _ = world.add_swinging_walk(
        gates,
        met.gate,
        F64(met.tick) / 10_000.0 + world.between(-0.6, 0.3),
      )

      for attempt in trusted_in(world.session(world.recorded())) {
        // A start that overlaps the walker is recorded as one break, which looks like a slow start.
        for event in attempt.run.breaks {
          tick = truth[event.gate].tick
          expect event.tick == tick or (event.gate == 0 and event.tick < tick < event.end())
        }
      }
    }
  }
}
