// Reads a finished chart back from its SVG, for the tests that measure it.
import ./chart
import ./model { Sketch }
import ./site { Site }
import ./survey { Survey }
import ./svg { Rect }

// The markup of the whole page, of what's above its first card, and of each card.
pub data Drawn { page: Text, header: Text, advice: Text, crews: List<Text> }

pub fn chart_of(site: Site) -> Drawn {
  page = chart.draw(Survey(site))
  pieces = page.split_text("<g>").map(piece => "{piece.cut_text("</g>").0}")
  expect pieces.size == 2 + site.crews.size
  Drawn { page, header: pieces[0], advice: pieces[1], crews: pieces[2..] }
}

pub fn between(text: Str, before: Str, after: Str) -> Str {
  (text.cut_text(before).1 else panic("the chart has that markup")).cut_text(after).0
}

pub fn number_between(text: Str, before: Str, after: Str) -> F64 {
  between(text, before, after).replace(",", "").to_float() else panic("that's a number")
}

fn unescaped(text: Str) -> Text { text.replace("&lt;", "<").replace("&#39;", "'") }

pub fn read_rect(line: Str) -> Rect {
  Rect {
    x: number_between(line, " x='", "'"),
    y: number_between(line, " y='", "'"),
    width: number_between(line, " width='", "'"),
    height: number_between(line, " height='", "'"),
  }
}

pub fn rects(markup: Str, class: Str) -> List<Rect> {
  markup.lines()
    .filter(line => line.starts_with("<rect class='{class}'"))
    .map(line => read_rect(line))
}

pub fn tooltips(markup: Str, class: Str) -> List<Text> {
  markup.split_text("<rect class='{class}'")
    .list()[1..]
    .map(rest => unescaped(between(rest, "<title>", "</title>")))
}

// Returns the box around each path of this class.
pub fn path_boxes(markup: Str, class: Str) -> List<Rect> {
  markup.lines().filter(line => line.starts_with("<path class='{class}'")).map(line => {
    points = between(line, " d='M", "'").trim_suffix("Z").split('L').map(point => "({point})")
    xs = points.map(point => number_between(point, "(", " ")).sorted_by(x => x)
    ys = points.map(point => number_between(point, " ", ")")).sorted_by(y => y)
    Rect { x: xs[0], y: ys[0], width: xs[xs.size - 1] - xs[0], height: ys[ys.size - 1] - ys[0] }
  })
}

// The run-out line is 2 pixels wide.
pub fn run_out_strokes(card: Str) -> List<Rect> {
  path_boxes(card, "run-out").map(line => Rect { ..line, x: line.x - 1.0, width: 2.0 })
}

pub data Words { class: Text, x: F64, y: F64, text: Text }

pub fn texts(markup: Str) -> List<Words> {
  markup.lines().filter(line => line.starts_with("<text ")).map(line => Words {
    class: between(line, "class='", "'"),
    x: number_between(line, " x='", "'"),
    y: number_between(line, " y='", "'"),
    text: unescaped(between(line, ">", "<")),
  })
}

// Returns the words of the tasks' labels, in the order of their backings.
pub fn label_texts(card: Str) -> List<Words> {
  texts(card).filter(words => words.class == "ink middle bold")
}

// Reads a card's heading and sentences, from the top.
pub fn prose(card: Str) -> Text {
  texts(card)
    .filter(words => words.x == 44.0)
    .sorted_by(words => words.y)
    .map(words => words.text)
    .join(" ")
}

// Reads the table at the side of a card, by rows from the top and cells from the left. The
// words beside a key aren't part of it.
pub fn side_table(card: Str) -> List<Text> {
  keys = rects(card, "key")
  cells = texts(card)
    .filter(words => words.x >= 880.0 and not keys.any(key => key.y < words.y < key.bottom()))
    .sorted_by(words => (words.y, words.x))
  cells.chunks_by(cell => cell.y).map(row => row.map(cell => cell.text).join(" | "))
}

pub fn minute_width(sketch: Sketch) -> F64 {
  lengths = sketch.teams.map(team => team.length())
  740.0 / F64(lengths.max() else panic("a sketch has a team"))
}

pub fn minute_x(sketch: Sketch, minute: Int) -> F64 { 100.0 + F64(minute) * minute_width(sketch) }

// Returns the minute of the shift that starts at `x`.
pub fn minute_at(sketch: Sketch, x: F64) -> Int {
  minute = ((x - 100.0) / minute_width(sketch)).round().to_int() else panic("x is finite")
  expect x.is_near(minute_x(sketch, minute), 0.002)
  minute
}

// Returns the minutes of the shift that the shapes stand over.
pub fn minutes_under(sketch: Sketch, shapes: [Rect]) -> List<Int> {
  shapes.flat_map(shape => {
    start = minute_at(sketch, shape.x)
    List.filled_by(minute_at(sketch, shape.right()) - start, offset => start + offset)
  })
}
