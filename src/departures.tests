// The model here compares every two runs, as README.md words its rules under "When a name is a
// guess". NOTES.md adds, under "Names", that runs may be linked through others.
import random
import ./samples { track_of }

// Returns by how many ticks the first run was ahead at each gate that the two share.
fn leads(one: Run, other: Run) -> List<Int> {
  one.breaks.filter_map(own => other.at(own.gate).map(theirs => theirs.tick - own.tick))
}

fn model_may_be_one(one: Run, other: Run, track: Track) -> Bool {
  apart = (one.first().tick - other.first().tick).abs()
  (leads(one, other).is_empty() and apart <= 100 * track.centimetres(0, track.finish()))
    or leads(one, other).any(lead => lead.abs() <= 2500)
}

// Returns the runs that may be one athlete's, directly or through others, in the order they began.
pub fn model_groups(found: [Run], track: Track) -> List<List<Int>> {
  var labels = List.filled_by(found.size, index => Int(index))
  for i, later in found {
    for j, earlier in found[..i] {
      if model_may_be_one(later, earlier, track) {
        labels = labels.map(label => if label == labels[i] { labels[j] } else { label })
      }
    }
  }

  as_begun = List.filled_by(found.size, index => Int(index)).sorted_by(i => found[i].first().tick)
  as_begun.group_by(index => labels[index]).values().filter(group => group.size > 1)
}

pub fn model_swapped(found: [Run]) -> List<Int> {
  var swapped = List<Int>()
  for i, later in found {
    for j, earlier in found[..i] {
      if leads(later, earlier).first() is some(lead) and lead > 0 { swapped.extend([i, j]) }
    }
  }

  swapped
}

// Every break is at a multiple of 0.125 s, or a tick later, so that ties and limits are common.
fn draw_run(edit rng: random.Rng, spread: Int) -> Run {
  var gates: List<Gate> = [0, 1, 2, 3, 4], tick = 1250 * rng.below(spread)
  rng.shuffle(edit gates)
  var given = List<Break>()
  for gate in gates[..rng.between(2, 3)].sorted() {
    given.push(Break { gate, tick: tick + rng.below(2), duration: 1 })
    tick += 1250 * rng.between(1, 12)
  }

  Run(given)
}

test "in any order and however crowded, runs are grouped and swapped as in a plain model" {
  // This takes 2 s at 1 m/s.
  track = track_of("0,0.5,1,1.5,2")
  spread = each(10, 40, 150)
  for seed in 0..3000 {
    var rng = random.new(seed), found = List<Run>()
    for _ in 0..rng.below(12) { found.push(draw_run(edit rng, spread)) }

    (groups, swapped) = (model_groups(found, track), model_swapped(found))
    for index, departure in of_runs(found, track) {
      expect departure.is_swapped == swapped.has(index)
      expect departure.first_in_group.map(first => Int(first))
        == groups.first_where(group => group.has(index))?.first()
    }
  }
}
