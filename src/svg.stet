// Shapes and text for the chart. Their colors are in style.svg and protector_style.svg, by class.
import markup
import unicode
import unicode/wrapping

pub data Rect { x: F64, y: F64, width: F64, height: F64 }

pub fn Rect.right(self) -> F64 { @x + @width }

pub fn Rect.bottom(self) -> F64 { @y + @height }

pub fn Rect.center(self) -> F64 { @x + @width / 2.0 }

pub fn Rect.overlaps(self, other: Rect) -> Bool {
  @x < other.right() and other.x < @right() and @y < other.bottom() and other.y < @bottom()
}

// Something that has been drawn, and where the free space below it starts.
pub data Drawing { markup: Html, bottom: F64 }

pub fn number(value: F64) -> Text { value.to_fixed(3).without_trailing_zeros() }

pub fn rect(class: Str, area: Rect, tooltip: Str? = none) -> Html {
  title: Html = if tooltip is some(words) { "<title>{words}</title>" } else { "" }
  (x, y, width, height) = (number(area.x), number(area.y), number(area.width), number(area.height))
  "<rect class='{class}' x='{x}' y='{y}' width='{width}' height='{height}'>{title}</rect>\n"
}

pub fn line(class: Str, x1: F64, y1: F64, x2: F64, y2: F64) -> Html {
  "<path class='{class}' d='M{number(x1)} {number(y1)}L{number(x2)} {number(y2)}'/>\n"
}

// Fills the box with a triangle that points down.
pub fn triangle(class: Str, box: Rect) -> Html {
  (left, right, top) = (number(box.x), number(box.right()), number(box.y))
  tip = "{number(box.center())} {number(box.bottom())}"
  "<path class='{class}' d='M{tip}L{left} {top}L{right} {top}Z'/>\n"
}

pub table Font | size: F64 | is_bold: Bool {
  title        | 26.0      | true
  heading      | 19.0      | true
  body         | 14.0      | false
  label        | 12.0      | true
  small        | 12.0      | false
}

pub type Anchor = start | middle | end

pub fn Font.text(self, class: Str, x: F64, y: F64, words: Str, anchor: Anchor = :start) -> Html {
  classes = "{class} {anchor.name}{if @is_bold { " bold" } else { "" }}"
  size = number(@size)
  "<text class='{classes}' x='{number(x)}' y='{number(y)}' font-size='{size}'>{words}</text>\n"
}

// The viewer chooses the typeface, so this is an estimate, a little on the wide side for Arial.
pub fn Font.width(self, words: Str) -> F64 {
  var ems = 0.0
  for c in words.chars {
    ems += match c {
      ' ' | '.' | ',' | ':' | ';' | 'f' | 'i' | 'j' | 'l' | 'r' | 't' => 0.3
      'm' | 'w' | 'M' | 'W' | '%' | '@' | '…' | '→' => 0.95
      'A'..='Z' => 0.72
      '!'..='~' => 0.56
      else => min(0.65 * F64(unicode.char_width(c)), 1.1)
    }
  }

  ems * @size * if @is_bold { 1.08 } else { 1.0 }
}

// Shortens `words` with an ellipsis if they're wider than `room`.
pub fn Font.fit(self, words: Str, room: F64) -> Text {
  if @width(words) <= room { return words }
  var kept = ""
  for grapheme in unicode.graphemes(words) {
    if @width("{kept}{grapheme}…") > room { break }
    kept.add(grapheme)
  }

  "{kept.trim_end()}…"
}

pub fn label(box_class: Str, text_class: Str, box: Rect, words: Str) -> Html {
  baseline = box.y + box.height / 2.0 + 4.0
  text = Font.label.text(text_class, box.center(), baseline, words, :middle)
  Html.join([rect(box_class, box), text])
}

// Starts each sentence on a new line, and wraps it to `room`. A word that's wider is shortened.
pub fn paragraphs(class: Str, x: F64, top: F64, room: F64, sentences: [Text]) -> Drawing {
  rows = sentences.flat_map(sentence => wrap(sentence, room))
  body_rows(class, x, top, rows.map(row => Font.body.fit(row, room)))
}

// Wraps a sentence to `room`, and leaves nothing out. A word that's wider goes on in the next row.
pub fn whole_paragraph(class: Str, x: F64, top: F64, room: F64, sentence: Str) -> Drawing {
  body_rows(class, x, top, wrap(sentence, room).flat_map(row => split_to_fit(row, room)))
}

fn wrap(sentence: Str, room: F64) -> List<Text> {
  wrapping.at_spaces(sentence, room, word => Font.body.width(word))
}

fn split_to_fit(row: Str, room: F64) -> List<Text> {
  var pieces = List<Text>()
  for grapheme in unicode.graphemes(row) {
    if pieces.last() is some(last) and Font.body.width("{last}{grapheme}") <= room {
      pieces[pieces.size - 1].add(grapheme)
    } else {
      pieces.push(grapheme)
    }
  }

  pieces
}

fn body_rows(class: Str, x: F64, top: F64, rows: [Text]) -> Drawing {
  var drawing = Drawing { markup: "", bottom: top }
  for row in rows {
    drawing.bottom += 20.0
    drawing.markup.add(Font.body.text(class, x, drawing.bottom - 5.0, row))
  }

  drawing
}
