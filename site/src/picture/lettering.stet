// Words on the canvas.
import browser
import ./camera { Dot }
import ./ink { Pen, gray }

const typeface =
  "'Iowan Old Style', 'Palatino Linotype', Palatino, Georgia, 'Liberation Serif', serif"

pub fn set_italic(pen: Pen, size: F64) { pen.font = "italic bold {size}px {typeface}" }
pub fn set_roman(pen: Pen, size: F64) { pen.font = "{size}px {typeface}" }

// Writes in white with a black edge, which can be read over anything.
pub fn write(pen: Pen, text: Str, middle: Dot) {
  pen.text_align = :center
  pen.text_baseline = :middle
  pen.line_width = 6
  pen.stroke_style = gray(ink.outline)
  pen.stroke_text(text, middle.x, middle.y)
  pen.fill_style = gray(98)
  pen.fill_text(text, middle.x, middle.y)
}
