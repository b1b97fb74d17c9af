import ./motion/ground { Cleanup }
import ./record/reader { read_record }

type Layout = packets | timed_rows | untimed_rows

test "however counts are laid out, their export warns of repeats just when those count twice" (
  first: [i16; 3],
  more: List<[i16; 3]>,
  layout: Layout,
) {
  var body = ""
  for i, [x, y, z] in [first][..] + more {
    at = F64(i) / 10.0
    body += match layout {
      :packets => "X {at} {x}\nY {at} {y}\nZ {at} {z}\n"
      :timed_rows => "{at} {x} {y} {z}\n"
      :untimed_rows => "{x} {y} {z}\n"
    }
  }

  head = "rate: 10\ngain: 1000\nlimit: 2048\nazimuth: 30\n"
  (once, twice) = (read_record(head + body), read_record(head + body + body))
  for record in [once, twice] {
    ground = Ground(record.timeline, Cleanup(record.station))
    notes = preamble(record, ground, Analysis(ground, 17, :gentle))
    expect notes.contains("Repeated or lost rows can't be found")
      == (twice.timeline != once.timeline)
  }
}
