// Draws one crew's blocks. Width is time and height is dose per minute, so area is dose.
import markup
import ./site { Site }
import ./sound
import ./survey { Day }
import ./svg { Drawing, Font, Rect }
import ./timeline { Block }
import ./wording

const strip_height = 22.0
const max_key_side = 44.0

// `top_rate` is the rate of a block as tall as the frame.
pub type Plot { site: read Site, day: read Day, frame: Rect, top_rate: Int }

pub fn Plot.new(site: Site, day: Day, frame: Rect) -> Plot {
  // The limit's line is always in view, so that a quiet day looks quiet.
  var top_rate = 2 * sound.rate_at_limit
  for block in day.exposure.blocks { top_rate = max(top_rate, block.rate) }
  Plot { site, day, frame, top_rate }
}

fn Plot.x(self, minute: Int) -> F64 {
  @frame.x + @frame.width * F64(minute) / F64(@day.crew.shift.length)
}

fn Plot.y(self, rate: Int) -> F64 { @frame.bottom() - @frame.height * F64(rate) / F64(@top_rate) }

// The whole height of the frame between two minutes.
fn Plot.column(self, start: Int, end: Int) -> Rect {
  Rect { ..@frame, x: @x(start), width: @x(end) - @x(start) }
}

fn Plot.block_rect(self, block: Block) -> Rect {
  top = @y(block.rate)
  Rect { ..@column(block.start, block.end), y: top, height: @frame.bottom() - top }
}

fn Plot.axis_y(self) -> F64 { @frame.bottom() + 3.0 + strip_height }

pub fn Plot.draw(self) -> Drawing {
  limit_y = @y(sound.rate_at_limit)
  markup = Html.join([
    @level_axis(),
    @blocks(),
    svg.line("limit", @frame.x, limit_y, @frame.right(), limit_y),
    @task_strip(),
    @time_axis(),
  ])
  Drawing { markup, bottom: @axis_y() + 22.0 }
}

fn Plot.blocks(self) -> Html {
  var markup: Html = ""
  for block in @day.exposure.blocks {
    tooltip = wording.block_details(@site, @day, block)
    if not block.scene.is_measured() {
      markup.add(svg.rect("unmeasured", @column(block.start, block.end), tooltip))
    }

    markup.add(svg.rect("block", @block_rect(block), tooltip))
  }

  markup
}

// Labels the limit and each doubling above it, where there's room.
fn Plot.level_axis(self) -> Html {
  var markup: Html = "", last_y = F64.infinity()
  for halvings in 0..=sound.max_halvings {
    rate = sound.rate_at_limit << halvings
    y = @y(rate)
    if rate > @top_rate or last_y - y < 15.0 { continue }
    level = @site.limit.level + @site.limit.exchange_rate * halvings
    font: Font = if halvings == 0 { :label } else { :small }
    markup.add(svg.line("grid", @frame.x, y, @frame.right(), y))
    markup.add(font.text("muted", @frame.x - 8.0, y + 4.0, wording.decibels(level), :end))
    last_y = y
  }

  markup
}

// Names the tasks below the blocks, since a quiet one may be too flat to see.
fn Plot.task_strip(self) -> Html {
  var markup: Html = ""
  for share in @day.shares {
    cell = Rect {
      ..@column(share.start, share.end),
      y: @axis_y() - strip_height,
      height: strip_height,
    }

    markup.add(svg.rect("task", cell, share.name))
    if cell.width < 38.0 { continue }
    name = Font.small.fit(share.name, cell.width - 4.0)
    markup.add(Font.small.text("ink", cell.center(), cell.y + 15.0, name, :middle))
  }

  markup
}

// Marks both ends of the shift, and the round times that are clear of them.
fn Plot.time_axis(self) -> Html {
  shift = @day.crew.shift
  step = [1, 5, 10, 15, 30, 60].first_where(minutes => shift.length <= 13 * minutes) else 120
  var markup: Html = ""
  for minute in 0..=shift.length {
    x = @x(minute)
    is_clear = @frame.x + 38.0 <= x <= @frame.right() - 38.0
    if minute == 0 or minute == shift.length or (is_clear and shift.time_at(minute) % step == 0) {
      markup.add(svg.line("tick", x, @axis_y(), x, @axis_y() + 5.0))
      markup.add(
        Font.small.text("muted", x, @axis_y() + 18.0, wording.time_at(@day, minute), :middle)
      )
    }
  }

  markup
}

// Draws a square whose area is a round share of the allowance, at this plot's scale.
pub fn Plot.area_key(self, x: F64, top: F64) -> Drawing {
  frame_dose = F64(@top_rate) * F64(@day.crew.shift.length)
  percent_per_pixel =
    100.0 * frame_dose / F64(@site.limit.allowance()) / (@frame.width * @frame.height)
  percent = round_number_below(percent_per_pixel * max_key_side * max_key_side)
  side = (percent / percent_per_pixel).sqrt()
  middle = top + max_key_side / 2.0
  words = "= {percent.to_fixed(6).without_trailing_zeros().with_commas()}% of the allowance"
  markup = Html.join([
    svg.rect("key", Rect { x, y: middle - side / 2.0, width: side, height: side }),
    Font.small.text("muted", x + side + 8.0, middle + 4.0, words),
  ])
  Drawing { markup, bottom: top + max_key_side }
}

// Rounds down to 1, 2 or 5 times a power of ten.
fn round_number_below(value: F64) -> F64 {
  power = 10.0.pow(value.log10().floor())
  power * ([5.0, 2.0].first_where(digit => digit * power <= value) else 1.0)
}
