// The waiter, of whom we see only an arm, reaching down to put things right.
import browser
import ./camera { Dot }
import ./ink { Pen, gray, lines, placed, shape }

// Draws the sleeve, the glove, its stitching and the cuff.
pub fn draw_arm(pen: Pen, fingertips: Dot, scale: F64, facing: F64 = 1.0) {
  placed(pen, fingertips, scale, facing: facing, () => {
    shape(pen, "M-40-120L-62-1100H62L40-120Z", gray(14), edge: 4.0)
    lines(pen, "M24-140L40-1100", 4.0, gray(45))
    shape(
      pen,
      "M-30-96C-52-70-68-44-57-36C-48-30-38-46-32-54V-10C-32 2-16 2-15-10C-15 8 2 8 2-8C3 6 19 6 19-10C21 0 35-2 35-16L32-96Z",
      gray(98),
      edge: 3.5,
    )
    lines(pen, "M-15-10V-42M2-8V-44M19-10V-42M-12-62V-82M2-62V-84M16-62V-82", 2.5, gray(30))
    shape(pen, "M-44-124H44V-94H-44Z", gray(92), edge: 3.5)
  })
}
