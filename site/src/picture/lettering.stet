// Words on the canvas.
import browser
import ./camera { Dot }
import ./ink { Pen, gray }

const typeface =
  "'Iowan Old Style', 'Palatino Linotype', Palatino, Georgia, 'Liberation Serif', serif"

pub fn set_italic(pen: Pen, size: F64) { pen.font = "italic bold {size}px {typeface}" }
pub fn set_roman(pen: Pen, size: F64) { pen.font = "{size}px {typeface}" }

// Writes in white with a black edge, which can be read over anything.
pub fn write(pen: Pen, text: Str, middle: Dot) {
  pen.text_align = :center
  pen.text_baseline = :middle
  pen.line_width = 6
  pen.stroke_style = gray(ink.outline)
  pen.stroke_text(text, middle.x, middle.y)
  pen.fill_style = gray(98)
  pen.fill_text(text, middle.x, middle.y)
}

// Breaks text into rows that fit `width` in the pen's font.
pub fn wrap(pen: Pen, text: Str, width: F64) -> List<Text> {
  rows_of(text, row => pen.measure_text(row).width <= width)
}

fn rows_of(text: Str, fits: fn(Str) -> Bool) -> List<Text> {
  var rows = List<Text>(), row = ""
  for word in text.split(' ') {
    longer = if row.is_empty() { "{word}" } else { "{row} {word}" }
    if row.is_empty() or fits(longer) {
      row = longer
    } else {
      rows.push(row)
      row = word
    }
  }

  rows + [row]
}

// Writes rows that are centered on the origin's x.
pub fn write_rows(pen: Pen, rows: [Text], top: F64, row_height: F64) {
  for index, row in rows {
    write(pen, row, camera.dot(0.0, top + (F64(index) + 0.5) * row_height))
  }
}

expect rows_of("One, two... two?", row => row.size <= 11) == ["One, two...", "two?"]

test "no word of a card is lost or repeated, however narrow its rows" {
  width = each(0..50)
  text = "One, two, three, four, five, six... six?!"
  rows = rows_of(text, row => row.size <= width)
  expect rows.join(" ") == text and rows.all(row => row.size <= width or not row.has(' '))
}
