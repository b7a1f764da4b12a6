// What every prop does under a strain, which runs from 0 to 1.
import browser
import ./camera { Dot, dot }
import ./ink { Pen, gray, lines, outline, placed }

// Sets a cord humming between its two ends.
pub fn shake(dots: [Dot], strain: F64, time: F64) -> List<Dot> {
  List.filled_by(dots.size, index => {
    is_end = index == 0 or index == dots.size - 1
    swing = if is_end { 0.0 } else { 7.0 * strain * (time * 21.0 + F64(index) * 2.2).sin() }
    dots[index] + dot(swing, 0.0)
  })
}

// The cartoonist's shake lines, which grow and multiply on each side of `middle`.
pub fn draw_marks(pen: Pen, middle: Dot, strain: F64, time: F64) {
  for ripple in 0..3 {
    size = (strain * 3.0 - F64(ripple)).clamp(0.0, 1.0)
    if size == 0.0 { return }
    for side in [-1.0, 1.0] {
      gap = 26.0 + 17.0 * F64(ripple) + 2.0 * (time * 21.0).sin()
      scale = (0.3 + 0.7 * size) * (0.8 + 0.3 * F64(ripple))
      placed(pen, middle + dot(gap * side, 0.0), scale, facing: side, () => {
        lines(pen, "M-4-24Q8 0-4 24", 9.0, gray(outline))
        lines(pen, "M-4-24Q8 0-4 24", 4.5, gray(100))
      })
    }
  }
}
