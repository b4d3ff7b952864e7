// Where the flags of the last departures go, so that none covers another.

// About how many minutes of the track a letter takes up, in a window of ordinary width.
const minutes_a_letter = 5

// A flag flies to the left of its pole unless it's too early to. One that has no room on either of
// the two rows is left as a bare pole.
pub data Flag { label: Text, minute: Int, flies_right: Bool, row: Int? }

// The departures have to be in order.
pub fn lay_out(departures: [(Text, Int)]) -> List<Flag> {
  var flags = List<Flag>(), taken_until = [0, 0]
  for (label, minute) in departures {
    width = label.char_count() * minutes_a_letter
    flies_right = minute < width
    from = if flies_right { minute } else { minute - width }
    row = taken_until.find_where(until => until <= from)
    if row is some(free) { taken_until[free] = from + width }
    flags.push(Flag { label, minute, flies_right, row })
  }

  flags
}

test "crowded flags take the second row, and then go bare" {
  flags = lay_out([10, 100, 110, 120, 200].map(minute => (Text("Cove 12:00"), minute)))
  expect flags.map(it => it.row) == [0, 1, 0, none, 0]
  expect flags.map(it => it.flies_right) == [true, false, false, false, false]
}
