// How finely the report shows a time. Rounding is upward, as at a meet.
import ./breaks { Seconds, seconds }
import ./track { Hundredths }

// `step` is the ticks in one unit of the last decimal place.
pub table Precision | step: Int {
  exact             | 1
  hundredths        | 100
}

pub fn Precision.text(self, ticks: Int) -> Text {
  // Read back, a time is never quicker than it was, nor a hundredth slower.
  claim if self is :exact { Seconds.read(result)?.units == ticks }
  claim if self is :hundredths {
    Hundredths.read(result) is some(shown) and ticks <= shown.units * 100 < ticks + 100
  }

  match self {
    :exact => seconds(ticks).text()
    :hundredths => Hundredths.units(ticks.ceil_div(@step)).text()
  }
}

test "any part of a hundredth is rounded up" {
  (ticks, exact, rounded) = each(
    (41_000, "4.1000", "4.10"),
    (41_001, "4.1001", "4.11"),
    (41_099, "4.1099", "4.11"),
    (99_901, "9.9901", "10.00"),
    (1, "0.0001", "0.01"),
    (Int.max_value(), "922337203685477.5807", "922337203685477.59"),
  )
  expect Precision.exact.text(ticks) == exact and Precision.hundredths.text(ticks) == rounded
}
