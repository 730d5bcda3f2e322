// Draws one crew's blocks. Width is time and height is dose per minute, so area is dose.
part labels

import markup
import ./scale { Scale }
import ./site { Site }
import ./sound
import ./survey { Day, Share }
import ./svg { Drawing, Font, Rect }
import ./timeline { Block }
import ./wording

const strip_height = 22.0
const band_height = 18.0
const label_height = 19.0
const min_height = 110.0
const thin_width = 4.0
const run_out_width = 2.0  // This is the stroke's width in style.svg.

pub type Plot { site: read Site, day: read Day, scale: Scale, frame: Rect }

pub fn Plot.new(site: Site, day: Day, scale: Scale, x: F64, y: F64) -> Plot {
  var height = min_height
  for block in day.exposure.blocks { height = max(height, scale.height(block.rate).ceil()) }
  Plot { site, day, scale, frame: Rect { x, y, width: scale.width(day.crew.shift.length), height } }
}

fn Plot.x(self, minute: Int) -> F64 { @frame.x + @scale.width(minute) }

fn Plot.y(self, rate: Int) -> F64 { @frame.bottom() - @scale.height(rate) }

// The whole height of the frame between two minutes.
fn Plot.column(self, start: Int, end: Int) -> Rect {
  Rect { ..@frame, x: @x(start), width: @x(end) - @x(start) }
}

fn Plot.block_rect(self, block: Block) -> Rect {
  Rect { ..@column(block.start, block.end), y: @y(block.rate), height: @scale.height(block.rate) }
}

// Returns the blocks that are too thin to notice, and yet hold at least a twentieth of the day's
// dose. A label takes more than a twentieth.
pub fn thin_blocks(day: Day, scale: Scale) -> List<Block> {
  least_dose = max(day.exposure.dose.ceil_div(20), 1)
  day.exposure.blocks.filter(
    block => scale.width(block.minutes()) < thin_width and block.dose() >= least_dose
  )
}

// Returns the box of a pointer whose tip is at `x` and `y`.
pub fn pointer_box(x: F64, y: F64) -> Rect {
  Rect { x: x - 4.5, y: y - 8.0, width: 9.0, height: 8.0 }
}

fn Plot.pointers(self) -> List<Rect> {
  thin_blocks(@day, @scale).map(block => {
    shape = @block_rect(block)
    pointer_box(shape.center(), shape.y - 2.0)
  })
}

// Returns the column of each unmeasured stretch that's thin enough for a line to hide.
fn Plot.thin_hatching(self) -> List<Rect> {
  @day.exposure.blocks
    .chunks_by(block => block.scene.is_measured())
    .filter(run => not run[0].scene.is_measured())
    .map(run => @column(run[0].start, run[run.size - 1].end))
    .filter(column => column.width < thin_width)
}

fn Plot.strip_y(self) -> F64 { @frame.bottom() + 3.0 }

fn Plot.band_y(self) -> F64 { @strip_y() + strip_height + 2.0 }

fn Plot.axis_y(self) -> F64 {
  if @day.crew.wearing.is_empty() { @strip_y() + strip_height } else { @band_y() + band_height }
}

pub fn Plot.draw(self) -> Drawing {
  limit_y = @y(sound.rate_at_limit)
  pointers = @pointers()
  mark = @run_out_mark(@axis_y() + 24.0, pointers)
  markup = Html.join([
    @overdose_tint(),
    @level_axis(),
    @blocks(),
    @hatching(),
    svg.line("limit", @frame.x, limit_y, @frame.right(), limit_y),
    @task_strip(),
    @protector_band(),
    @time_axis(),
    mark.markup,
    Html.join(pointers.map(box => svg.triangle("pointer", box))),
    @task_labels(pointers),
  ])
  Drawing { markup, bottom: mark.bottom }
}

fn Plot.overdose_tint(self) -> Html {
  :over(minute) = @day.exposure.verdict else return ""
  svg.rect("overdose", @column(minute, @day.crew.shift.length))
}

// Draws a line through the blocks, down to a flag at `flag_top`. Where it would paint over a
// pointer, the thin block below one or a thin stretch of hatching, it starts at the strip of tasks
// instead.
fn Plot.run_out_mark(self, flag_top: F64, pointers: [Rect]) -> Drawing {
  :over(minute) = @day.exposure.verdict else return Drawing { markup: "", bottom: flag_top }
  x = @x(minute)
  words = "Allowance runs out {wording.run_out_time(@day, minute)}"
  flag = Rect { ..@label_box(words, x), y: flag_top }
  is_in_the_way = (pointers + @thin_hatching()).any(
    box => (box.center() - x).abs() < (box.width + run_out_width) / 2.0
  )
  top = if is_in_the_way { @strip_y() } else { @frame.y }
  markup =
    Html.join([svg.line("run-out", x, top, x, flag.y), svg.label("over", "white", flag, words)])
  Drawing { markup, bottom: flag.bottom() }
}

// Returns a box for `words`, as nearly centered on `center` as the page allows.
fn Plot.label_box(self, words: Str, center: F64) -> Rect {
  width = Font.label.width(words) + 10.0
  x = (center - width / 2.0).clamp(@frame.x, @frame.x + scale.full_width - width)
  Rect { x, y: @frame.y, width, height: label_height }
}

fn Plot.task_labels(self, pointers: [Rect]) -> Html {
  Html.join(
    @place_labels(pointers).map(label => svg.label("backing", "ink", label.box, label.words))
  )
}

fn Plot.blocks(self) -> Html {
  var markup: Html = ""
  for at, block in @day.exposure.blocks {
    tooltip = wording.block_details(@site, @day, block)
    shape = @block_rect(block)
    markup.add(svg.rect("block", shape, tooltip))
    saved = block.rate - @day.silenced_rates[at]
    if saved > 0 {
      markup.add(svg.rect("saved", Rect { ..shape, height: @scale.height(saved) }, tooltip))
    }
  }

  markup
}

// This goes over the blocks, since one may fill its column. The pattern has a light stripe and a
// dark one, so that it shows on any color.
fn Plot.hatching(self) -> Html {
  var markup: Html = ""
  for block in @day.exposure.blocks {
    if block.scene.is_measured() { continue }
    tooltip = wording.block_details(@site, @day, block)
    markup.add(svg.rect("unmeasured", @column(block.start, block.end), tooltip))
  }

  markup
}

// Labels the limit and each doubling above it, where there's room.
fn Plot.level_axis(self) -> Html {
  var markup: Html = "", last_y = F64.infinity()
  for halvings in 0..=sound.max_halvings {
    rate = sound.rate_at_limit << halvings
    y = @y(rate)
    if y < @frame.y or last_y - y < 15.0 { continue }
    level = @site.limit.level + @site.limit.exchange_rate * halvings
    font: Font = if halvings == 0 { :label } else { :small }
    markup.add(svg.line("grid", @frame.x, y, @frame.right(), y))
    markup.add(font.text("muted", @frame.x - 8.0, y + 4.0, wording.decibels(level), :end))
    last_y = y
  }

  markup
}

// Names the tasks below the blocks, since a quiet one may be too flat to see.
fn Plot.task_strip(self) -> Html {
  var markup: Html = ""
  for share in @day.shares {
    cell = Rect { ..@column(share.start, share.end), y: @strip_y(), height: strip_height }

    markup.add(svg.rect("task", cell, share.name))
    if cell.width < 38.0 { continue }
    name = Font.small.fit(share.name, cell.width - 4.0)
    markup.add(Font.small.text("ink", cell.center(), cell.y + 15.0, name, :middle))
  }

  markup
}

// Shows when each protector is worn. Part of a name could pass for another, so none is shortened.
fn Plot.protector_band(self) -> Html {
  var markup: Html = ""
  for run in @day.exposure.blocks.chunks_by(block => block.scene.protector) {
    protector = run[0].scene.protector else continue
    cell = Rect {
      ..@column(run[0].start, run[run.size - 1].end),
      y: @band_y(),
      height: band_height,
    }

    markup.add(svg.rect("worn", cell, protector.name))
    if Font.small.width(protector.name) > cell.width - 4.0 { continue }
    markup.add(Font.small.text("worn-name", cell.center(), cell.y + 13.0, protector.name, :middle))
  }

  markup
}

// Marks both ends of the shift, and the round times that are clear of them.
fn Plot.time_axis(self) -> Html {
  shift = @day.crew.shift
  room = 38.0
  step = [1, 5, 10, 15, 30, 60].first_where(minutes => @scale.width(minutes) >= 1.5 * room) else 120
  var markup: Html = ""
  for minute in 0..=shift.length {
    x = @x(minute)
    is_round = shift.time_at(minute) % step == 0 and x <= @frame.right() - room
    if minute == 0 or (x >= @frame.x + room and (is_round or minute == shift.length)) {
      markup.add(svg.line("tick", x, @axis_y(), x, @axis_y() + 5.0))
      markup.add(
        Font.small.text("muted", x, @axis_y() + 18.0, wording.time_at(@day, minute), :middle)
      )
    }
  }

  markup
}
