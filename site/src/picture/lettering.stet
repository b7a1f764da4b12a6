// Words on the canvas.
import browser
import ./camera { Dot }
import ./ink { Pen, gray }

const typeface =
  "'Iowan Old Style', 'Palatino Linotype', Palatino, Georgia, 'Liberation Serif', serif"

pub fn set_italic(pen: Pen, size: F64) { pen.font = "italic bold {size}px {typeface}" }
pub fn set_roman(pen: Pen, size: F64) { pen.font = "{size}px {typeface}" }

// Writes in white with a black edge, which can be read over anything.
pub fn write(pen: Pen, text: Str, middle: Dot) {
  pen.text_align = :center
  pen.text_baseline = :middle
  pen.line_width = 6
  pen.stroke_style = gray(ink.outline)
  pen.stroke_text(text, middle.x, middle.y)
  pen.fill_style = gray(98)
  pen.fill_text(text, middle.x, middle.y)
}

// Breaks text into rows that fit `width` in the pen's font.
pub fn wrap(pen: Pen, text: Str, width: F64) -> List<Text> {
  var rows = List<Text>(), row = ""
  for word in text.split(' ') {
    longer = if row.is_empty() { "{word}" } else { "{row} {word}" }
    if row.is_empty() or pen.measure_text(longer).width <= width {
      row = longer
    } else {
      rows.push(row)
      row = word
    }
  }

  rows + [row]
}

// Writes rows that are centered on the origin's x.
pub fn write_rows(pen: Pen, rows: [Text], top: F64, row_height: F64) {
  for index, row in rows {
    write(pen, row, camera.dot(0.0, top + (F64(index) + 0.5) * row_height))
  }
}
