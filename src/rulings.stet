// What the coach has ruled, checked so that no two rulings clash.
import ./breaks { Break }
import ./ruling_file { Ruling }
import ./sheet { Invalid }
import ./track { Track, metres_text }

// These are only looked up by break, so the order of the file's rows can't change a report.
pub type Rulings { pub readonly dropped: Set<Break> = Set() }

pub fn Rulings.empty() -> Rulings { Rulings {} }

pub fn Rulings.new(rows: [Ruling], track: Track) -> Rulings {
  var rulings = Rulings {}
  for row in rows { rulings.add(row, track) }
  rulings
}

fn Rulings.add(edit self, row: Ruling, track: Track) {
  @check_unnamed(row, track)
  @dropped.extend(row.breaks)
}

fn Rulings.check_unnamed(self, row: Ruling, track: Track) {
  var seen = Set<Break>()
  for event in row.breaks {
    if @dropped.has(event) or not seen.add(event) {
      fail Invalid { line: row.line, problem: "{label(event, track)} is already dropped" }
    }
  }
}

fn label(event: Break, track: Track) -> Text {
  "{metres_text(track.positions[event.gate])}@{event.tick}"
}
