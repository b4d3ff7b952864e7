// Where the flags of the last departures go, so that none covers another.
import ../rules/clock

// About how many minutes of the track a letter takes up, in a window of ordinary width.
const minutes_a_letter = 5
const letters_a_mark = 3

// One that has a warning is drawn with a mark.
pub data Deadline { home: Int, name: Text, minute: Int, warning: Text? = none }

pub fn Deadline.label(self) -> Text { "{@name} {clock.time_of_day(@minute)}" }

// A flag flies to the left of its pole unless it's too early to. One that has no room on any of
// the rows is left as a bare pole. In a narrow window its letters take up more of the track, so
// it has to keep within `reach` minutes of its pole.
pub data Flag { deadline: Deadline, flies_right: Bool, row: Int?, reach: Int }

// The deadlines have to be in order.
pub fn lay_out(deadlines: [Deadline], rows: Size = 2) -> List<Flag> {
  var flags = List<Flag>(), taken_until = List.filled(rows, 0)
  for deadline in deadlines {
    minute = deadline.minute
    letters = deadline.label().char_count()
      + if deadline.warning is none { 0 } else { letters_a_mark }
    width = letters * minutes_a_letter
    flies_right = minute < width
    from = if flies_right { minute } else { minute - width }
    row = taken_until.find_where(until => until <= from)
    var reach = if flies_right { clock.length - minute } else { minute }
    if row is some(free) {
      // A flag that flies toward this one shares the gap between them.
      var border = taken_until[free]
      if edit flags.last_where(it => it.row == row) is some(before) and before.flies_right {
        border = (border + from) / 2
        before.reach = border - before.deadline.minute
      }

      if not flies_right { reach = minute - border }
      taken_until[free] = from + width
    }

    flags.push(Flag { deadline, flies_right, row, reach })
  }

  flags
}

test "crowded flags take the second row, and then go bare" {
  flags =
    lay_out([10, 100, 110, 120, 200].map(minute => Deadline { home: 1, name: "Cove", minute }))
  expect flags.map(it => it.row) == [0, 1, 0, none, 0]
  expect flags.map(it => it.flies_right) == [true, false, false, false, false]
  expect flags.filter(it => it.row is not none).map(it => it.reach) == [50, 100, 50, 90]
}
