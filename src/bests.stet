// Personal bests, and the CSV file that keeps them.
import csv
import unicode
import ./breaks { Seconds, seconds }
import ./session { Attempt }
import ./track { Metres, Track }

pub type Time = Seconds where it > 0

// Both ends count, so that a flying 30 m from 20 to 50 can't beat a standing one from 0 to 30.
pub data Best { athlete: Text, from: Metres, to: Metres, time: Time }

Best is csv.Csv {
  is_saved = true
  from as "from_m"
  to as "to_m"
  time as "seconds"
}

// Case doesn't count in a name, and any stretch of white space inside it is one space.
fn athlete_key(name: Str) -> Text { unicode.words(unicode.name_key(name)).join(" ") }

data Category { name_key: Text, from: Metres, to: Metres }

fn Best.category(self) -> Category {
  Category { name_key: athlete_key(@athlete), from: @from, to: @to }
}

// This mustn't call `Best.category`, since it's what checks it.
spec fn Category.covers(self, best: Best) -> Bool {
  @name_key == athlete_key(best.athlete) and @from == best.from and @to == best.to
}

pub type Bests { by_category: Map<Category, Best> = Map() }
  // A best belongs to an athlete, and to a pair of first and last distances.
  claim every category, best in @by_category { category.covers(best) }

pub type Achievement = first | improved(previous: Time) | equalled

// Returns the best that a run would set if it were quick enough.
fn candidate(attempt: Attempt, track: Track) -> Best? {
  claim (result is not none) == (attempt.doubts.is_empty() and attempt.athlete is not none)
  claim if result is some(best) { is_earned(best, attempt, track) }

  if not attempt.doubts.is_empty() { return none }
  Best {
    athlete: try attempt.athlete,
    from: track.positions[attempt.run.first().gate],
    to: track.positions[attempt.run.last().gate],
    time: seconds(attempt.run.total()),
  }
}

spec fn is_earned(best: Best, attempt: Attempt, track: Track) -> Bool {
  attempt.doubts.is_empty()
    and attempt.athlete == best.athlete
    and best.time.units == attempt.run.last().tick - attempt.run.first().tick
    and track.positions.get(attempt.run.first().gate) == best.from
    and track.positions.get(attempt.run.last().gate) == best.to
}

fn Bests.offer(edit self, offered: Best) -> Achievement? {
  claim every category, best in @by_category {
    (old @by_category).get(category) == best or best == offered
  }

  claim is_no_slower(self, old self)
  claim @is_as_quick_as(offered)

  // A time is compared with its own athlete's best over the same distances, and changes no other.
  claim (result == :first) == every category, _ in old @by_category { not category.covers(offered) }
  claim every category, was in old @by_category {
    if category.covers(offered) {
      (result == :improved(was.time)) == (offered.time < was.time)
        and (result == :equalled) == (offered.time == was.time)
        and (result is none) == (offered.time > was.time)
    } else {
      @by_category.get(category) == was
    }
  }

  category = offered.category()
  var achievement = Achievement.first
  if @by_category.get(category) is some(standing) {
    if offered.time > standing.time { return none }
    if offered.time == standing.time { return :equalled }
    achievement = :improved(standing.time)
  }

  @by_category[category] = offered
  achievement
}

spec fn is_no_slower(now: Bests, before: Bests) -> Bool {
  every category, was in before.by_category {
    now.by_category.get(category) is some(best) and best.time <= was.time
  }
}

spec fn Bests.is_as_quick_as(self, offered: Best) -> Bool {
  @by_category.get(offered.category()) is some(best) and best.time <= offered.time
}

// Takes a session's runs in order, and returns what each achieved.
pub fn Bests.record(edit self, attempts: [Attempt], track: Track) -> List<Achievement?> {
  // A doubtful run never sets a personal best: each new one was run by its athlete, beyond doubt.
  claim every category, best in @by_category {
    (old @by_category).get(category) == best
      or any attempt in attempts { is_earned(best, attempt, track) }
  }

  // Nor is it announced as one.
  claim result.size == attempts.size
  claim every i, attempt in attempts { attempt.doubts.is_empty() or result[i] is none }

  // No best is lost or made slower.
  claim is_no_slower(self, old self)

  // A best gives way only to a quicker one by the same athlete, over the same distances.
  claim every category, was in old @by_category {
    @by_category.get(category) is some(best)
      and (best == was or category.covers(was) and category.covers(best) and best.time < was.time)
  }

  // A run that's beyond doubt does count.
  claim every attempt in attempts {
    if candidate(attempt, track) is some(offered) { @is_as_quick_as(offered) }
  }

  var achievements = List<Achievement?>()
  for attempt in attempts {
    achievements.push(if candidate(attempt, track) is some(best) { @offer(best) } else { none })
  }

  achievements
}

pub type BadFile = wrong_header | repeated(line: Int)

pub BadFile is Shown {
  fn text(self) -> Text {
    match self {
      :wrong_header => "its header must be athlete,from_m,to_m,seconds"
      :repeated(line) => "line {line}: this athlete already has a best over this distance"
    }
  }
}

// Refuses a file that has anything which `to_csv` would drop, except for rows whose names differ in
// the spaces inside them. Earlier versions saved such rows, so the quickest of them stands.
pub fn Bests.from_csv(text: Str) -> Bests {
  var bests = Bests {}
  if text.is_empty() { return bests }
  var rows = csv.named_reader(text, ',')
  if rows.names != csv.column_names<Best>() { fail BadFile.wrong_header }
  var as_spaced = Set<(Text, Metres, Metres)>()
  while rows.next() {
    best = rows.decode<Best>(csv.RecordOptions { unescape_formulas: true })
    if not as_spaced.add((unicode.name_key(best.athlete), best.from, best.to)) {
      fail BadFile.repeated(rows.line)
    }

    _ = bests.offer(best)
  }

  bests
}

pub fn Bests.to_csv(self) -> Text {
  var writer = csv.Writer.for_people(',', line_ending: :lf)
  writer.write_header<Best>()
  for _, best in @by_category {
    writer.write_record(best) catch _ { panic("a Best fits its own header") }
  }

  writer.take_text()
}
