// The title cards. They hang over the dancers' knees, so that play can go on underneath.
import browser
import /site/src/rules/wording { Words }
import ./camera { dot }
import ./ink { Pen, gray, lines, placed, shape, wash }
import ./lettering
import ./viewport { Viewport }

const corner =
  "M-60-113H-276Q-276-81-308-81V0M-290-113q-18 0-18 18q14 2 18-18M-60-113q22 0 30-7q-2 14 14 7"

// As `shyness` goes from 0 to 1, the card shrinks toward its top right corner.
pub fn draw(pen: Pen, words: Words, viewport: Viewport, shyness: F64) {
  full_scale = min(viewport.width / 700.0, 1.0)
  scale = full_scale * (1.0 - 0.3 * shyness)
  placed(pen, dot(viewport.middle + 330.0 * (full_scale - scale), 165.0 * scale), scale, () => {
    draw_border(pen)
    draw_words(pen, words)
  })
}

fn draw_border(pen: Pen) {
  shape(pen, "M-338-141H338V143H-338Z", wash(0, 0.35))
  shape(pen, "M-330-135H330V135H-330Z", gray(ink.outline))
  lines(pen, "M-319-124H319V124H-319Z", 3.5, gray(92))
  for (across, down) in [(1.0, 1.0), (-1.0, 1.0), (1.0, -1.0), (-1.0, -1.0)] {
    placed(pen, dot(0.0, 0.0), down, facing: across, () => lines(pen, corner, 1.8, gray(92)))
  }

  for y in [-111.0, 111.0] {
    placed(pen, dot(0.0, y), 0.85, () => shape(pen, ink.heart, gray(92)))
  }
}

fn draw_words(pen: Pen, words: Words) {
  // Both of the card's lines get written.
  claim if succeeds {
    any lettering.wrap(_, text, _) returned wrapped {
      text == words.line and lettering.write_rows(rows: wrapped) called
    }
  }

  claim if succeeds {
    any lettering.wrap(_, text, _) returned wrapped {
      text == words.aside and lettering.write_rows(rows: wrapped) called
    }
  }

  size = type_size(words.line.char_count())
  lettering.set_roman(pen, 24.0)
  small = lettering.wrap(pen, words.aside, 570.0)
  lettering.set_italic(pen, size)
  large = lettering.wrap(pen, words.line, 570.0)

  (large_height, small_height) = (F64(large.size) * size * 1.15, F64(small.size) * 29.0)
  top = -(large_height + if words.aside.is_empty() { 0.0 } else { 12.0 + small_height }) / 2.0
  lettering.write_rows(pen, large, top, size * 1.15)
  lettering.set_roman(pen, 24.0)
  lettering.write_rows(pen, small, top + large_height + 12.0, 29.0)
}

// A calamity's card can name all twelve mothers.
table type_size(letters: Int) -> F64 {
  0..=23   => 54.0
  24..=90  => 39.0
  91..=150 => 30.0
  else     => 25.0
}
