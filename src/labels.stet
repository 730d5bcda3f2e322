// Decides which tasks get a label in the plot, and where each one goes.
part of plot

const pointer_clearance = 30.0  // This much lies between a label and another task's pointer below.
const min_hatching = 30.0       // Labels leave this much of an unmeasured minute's height in view.

data Label { words: Text, box: Rect }

// What the next label has to keep clear of.
data Obstacles { blocks: List<Rect>, pointers: List<Rect>, labels: List<Label> }

// Labels each task that has more than a twentieth of the day's dose, whereas a pointer takes at
// least a twentieth. Larger tasks choose first, and one that finds no place is left to the table.
fn Plot.place_labels(self, pointers: [Rect]) -> List<Label> {
  blocks = @day.exposure.blocks.map(block => @block_rect(block))
  var obstacles = Obstacles { blocks, pointers, labels: [] }
  for share in @day.shares.sorted_by(share => -share.dose) {
    if share.dose <= @day.exposure.dose / 20 { break }
    percent = wording.percent(share.dose, @site.limit, share.is_measured)
    words = "{wording.set_apart(Font.label.fit(share.name, 180.0))}: {percent}"
    box = @place_label(share, words, obstacles) else continue
    obstacles.labels.push(Label { words, box })
  }

  obstacles.labels
}

fn Plot.place_label(self, share: Share, words: Str, obstacles: Obstacles) -> Rect? {
  // A label is usually centered over its task, or else hangs to the left or the right.
  reach = 0.4 * Font.label.width(words)
  usual = @label_places(share, words, [0.0, -reach, reach], obstacles.pointers)
  if @first_good_place(usual, share, obstacles) is some(place) { return place }

  // With no room in any usual place, the task is left to the table. The search below is only there
  // to step aside from pointers, and not to squeeze more labels into a crowded plot.
  if not usual.any(place => @has_room(place, obstacles)) { return none }

  // There was room, but only just above another task's pointer. So the label moves aside, by as few
  // pixels as it can.
  anywhere = @label_places(share, words, every_offset(), obstacles.pointers)
  @first_good_place(anywhere, share, obstacles)
}

// Lists where a task's label could go, best first: at each offset from the middle of its largest
// block, or else of its tallest, as long as its words are over the task.
fn Plot.label_places(
  self,
  share: Share,
  words: Str,
  offsets: [F64],
  pointers: [Rect],
) -> List<Rect> {
  blocks = @day.exposure.blocks.filter(block => share.start <= block.start < share.end)
  largest = blocks.max_by(block => block.dose()) else panic("a share is made of blocks")
  tallest = blocks.max_by(block => block.rate) else panic("a share is made of blocks")
  half_width = Font.label.width(words) / 2.0
  var places = List<Rect>()
  for below in [@block_rect(largest), @block_rect(tallest)] {
    for offset in offsets {
      // This is tested before the box is fitted to the page, which may push the words off a thin
      // task at either end of the plot. Such a task still keeps its label.
      center = below.center() + offset
      if not (@x(share.start) - half_width < center < @x(share.end) + half_width) { continue }
      box = @label_box(words, center)
      places.push(lifted_clear(Rect { ..box, y: below.y - box.height - 2.0 }, pointers))
    }
  }

  places
}

// Lists each whole number of pixels that a label could move to either side, nearest first.
fn every_offset() -> List<F64> {
  var offsets = List<F64>(), distance = 0.0
  while distance < scale.full_width {
    offsets.extend([-distance, distance])
    distance += 1.0
  }

  offsets
}

// Raises a label until it covers no pointer. Taking the lowest first means that one pass will do.
fn lifted_clear(label: Rect, pointers: [Rect]) -> Rect {
  var box = label
  for pointer in pointers.sorted_by(pointer => -pointer.y) {
    if box.overlaps(pointer) { box.y = pointer.y - box.height - 1.0 }
  }

  box
}

fn Plot.first_good_place(self, places: [Rect], share: Share, obstacles: Obstacles) -> Rect? {
  places.first_where(
    place => not @misleads(place, share, obstacles.pointers) and @has_room(place, obstacles)
  )
}

// A label that's just above another task's pointer reads as its caption.
fn Plot.misleads(self, label: Rect, share: Share, pointers: [Rect]) -> Bool {
  (start, end) = (@x(share.start), @x(share.end))
  with_clearance = Rect { ..label, height: label.height + pointer_clearance }
  pointers.any(pointer => not (start < pointer.center() < end) and pointer.overlaps(with_clearance))
}

// A label covers no block and no other label. It may cover hatching, as long as some of each
// minute's stays in view.
fn Plot.has_room(self, place: Rect, obstacles: Obstacles) -> Bool {
  if obstacles.blocks.any(block => block.overlaps(place)) { return false }
  if obstacles.labels.any(label => label.box.overlaps(place)) { return false }
  for block in @day.exposure.blocks {
    if block.scene.is_measured() { continue }
    for minute in block.start..block.end {
      column = @column(minute, minute + 1)
      if not place.overlaps(column) { continue }
      stacked = 1 + obstacles.labels.count(label => label.box.overlaps(column))
      if column.height - label_height * F64(stacked) < min_hatching { return false }
    }
  }

  true
}
