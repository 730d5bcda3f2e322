// Tests which tasks get a label, and where it stands in the finished SVG.
import ./chart_reader { chart_of, label_texts, path_boxes, rects, tooltips }
import ./clock
import ./fixtures { file_with, site_with }
import ./model
import ./site_file
import ./svg { Rect }

test "a task is labeled if it has more than a twentieth of the day's dose" {
  page = chart_of(site_with("""
    machine Fan
      runs 00:00-24:00
      85 dB in Yard
    crew A
      shift 08:00-16:00
      08:00-08:25 in Yard: First
      08:25-15:36 in Yard: Middle
      15:36-16:00 in Yard: Last
    """)).page
  expect label_texts(page).map(label => label.text).join("; ") == "Middle: 90%; First: 5%"
}

const kerbs_and_trimming = file_with("""
  area Yard
    background 70 dB
  machine Saw
    runs 09:00-09:15, 09:25-09:27
    100 dB in Yard
  crew A
    shift 07:00-15:00
    07:00-09:00 in Yard
    09:00-09:15 in Yard: Cutting kerbs
    09:15-09:25 in Yard
    09:25-09:27 in Yard: Trimming
    09:27-15:00 in Yard
  """)

test "a label moves aside from the pointer to the next task" {
  card = chart_of(site_file.parse(kerbs_and_trimming)).crews[0]
  (label, kerbs) = (rects(card, "backing")[0], rects(card, "block")[1])
  expect card.contains(">Cutting kerbs: over 100%<")
  expect kerbs.center() < label.right() <= path_boxes(card, "pointer")[0].x
}

// Each label is over its own task, and if it's above another's pointer, 30 pixels lie between them.
// The tasks' names have to differ.
fn expect_labels_on_own_tasks(card: Str) {
  (cells, names) = (rects(card, "task"), tooltips(card, "task"))
  labels = label_texts(card)
  for at, box in rects(card, "backing") {
    own = cells[names.find(labels[at].text.cut(':').0) else panic("a label names a task")]
    expect own.x < box.right() and box.x < own.right()
    for pointer in path_boxes(card, "pointer") {
      if own.x < pointer.center() < own.right() or pointer.y < box.y { continue }
      shared_width = min(box.right(), pointer.right()) - max(box.x, pointer.x)
      expect shared_width < 0.002 or pointer.y - box.bottom() > 29.998
    }
  }
}

type JobLength = Int where 1 <= it <= 12
type JobLevel = Int where 94 <= it <= 100
data Job { pause: u8, minutes: JobLength, level: JobLevel }
type Jobs = List<Job> where it.size <= 6

test "no label reads as the caption of another task's pointer" (jobs: Jobs, start: model.Short) {
  var areas = "", tasks = "", time = start - 1
  for at, job in jobs {
    time += Int(job.pause) % 40
    areas.add("area A{at}\nbackground {job.level} dB\n")
    tasks.add("{clock.Period { start: time, length: job.minutes }.text()} in A{at}: Job {at}\n")
    time += job.minutes
  }

  shift = each("00:00-10:00", "00:00-24:00")
  drawn = chart_of(site_with("{areas}crew A\nshift {shift}\n{tasks}"))
  expect_labels_on_own_tasks(drawn.crews[0])
}

// Returns the labels of a crew whose tasks are these. A minute is a pixel wide, and a block in the
// Mill is 360 pixels high.
fn labels_of(tasks: Str, shed_level: Str = "100") -> List<(Text, Rect)> {
  card = chart_of(site_with("""
    area Mill
      background 100 dB
    area Shed
      background {shed_level} dB
    crew A
      shift 00:00-12:20
      {tasks}
    """)).crews[0]
  expect_labels_on_own_tasks(card)
  boxes = rects(card, "backing")
  labels = label_texts(card)
  List.filled_by(boxes.size, at => ("{labels[at].text.cut(':').0}", boxes[at]))
}

test "a label stays where it is if another task's pointer is 30 pixels below it" {
  // These levels leave 30.5 and 29.8 pixels.
  (level, is_centered) = each(("99.51", true), ("99.52", false))
  (_, box) = labels_of("05:00-05:20 in Mill: Sawing\n05:30-05:33 in Shed: Trimming", level)[0]
  expect box.center().is_near(410.0, 0.002) == is_centered
}

test "a label moves as far as it has to, while its words are over its own task" {
  // The pointer reaches back over the end of the sawing.
  (name, box) = labels_of("05:00-05:10 in Mill: Sawing\n05:10-05:12 in Shed: Trimming")[0]
  expect name == "Sawing" and 405.0 < box.right() <= 406.5
}

test "a task between two others' pointers is left to the table, and each rests on its own" {
  labels = labels_of(
    "04:48-04:50 in Shed: Before\n05:00-05:10 in Mill: Sawing\n05:20-05:22 in Shed: After"
  )
  expect labels.map(label => label.0) == ["Before", "After"]
}

test "a thin task at either end of the plot keeps its label" {
  times = each("00:00-00:02", "12:18-12:20")
  expect labels_of("{times} in Mill: Sawing").map(label => label.0) == ["Sawing"]
}
