// Draws the wedding breakfast: the table, its cloth and the cake. They keep to one depth, so their
// sizes are in the frame's units.
import browser
import /site/src/stage/cake { Cake, crash_site, mended_at }
import /site/src/stage/space { ease, hump }
import ./camera { Dot, dot, project }
import ./ink { Pen, disc, gray, lines, outline, oval, placed, shape, stroke, wash }
import ./waiter

// `age` is how long the calamity has been running, if it is.
pub fn draw(pen: Pen, cake: Cake, age: F64?) {
  placed(pen, dot(130.0, 425.0), 1.0, () => draw_table(pen, cake.slip))
  placed(pen, project(cake.place), 1.0, tilt: cake.tilt, () => {
    if cake.ruin < 1.0 { draw_cake(pen, 1.0 - cake.ruin) }
    if cake.ruin > 0.0 { draw_heap(pen, cake.ruin) }
  })

  if cake.since_crash is some(since) { draw_spray(pen, since) }
  if age is some(time) { draw_waiters(pen, cake, time) }
}

// Draws the bare table, and over it the cloth, with its scallops and folds.
fn draw_table(pen: Pen, slip: F64) {
  oval(pen, dot(0.0, 0.0), 260.0, 22.0, wash(0, 0.5))
  shape(pen, "M-200 0V-250H190V0Z", gray(7))
  shape(pen, "M-200-262H194V-236H180V0H160V-236H-70V0H-90V-236H-200Z", gray(32))

  (top, corner) = (cloth_top(slip), dot(224.0 + 90.0 * slip, -62.0 + 56.0 * slip))
  hem = List.filled_by(7, index => corner.mix(dot(top.x + 90.0 * slip, -62.0), F64(index) / 6.0))
  pen.begin_path()
  pen.move_to(top.x, top.y)
  pen.line_to(196, top.y)
  pen.quadratic_curve_to(212, -150, corner.x, corner.y)
  for index in 1..hem.size {
    dip = hem[index - 1].mix(hem[index], 0.5) + dot(0.0, 36.0)
    pen.quadratic_curve_to(dip.x, dip.y, hem[index].x, hem[index].y)
  }

  pen.fill_style = gray(68)
  pen.fill()
  pen.begin_path()
  for index in 1..6 {
    gather = dot(196.0, top.y).mix(top, F64(index) / 6.0).mix(hem[index], 0.2)
    ink.trace_bend(pen, gather, dot(gather.x, -130.0), hem[index] - dot(0.0, 6.0))
  }

  stroke(pen, 6.0, gray(54))
}

// The far end of the cloth, on the table's top.
fn cloth_top(slip: F64) -> Dot { dot(-200.0 + 230.0 * slip, -262.0) }

// Draws the tiers, their icing, the plate and the happy couple.
fn draw_cake(pen: Pen, height: F64) {
  pen.save()
  pen.scale(1, height)
  shape(pen, "M-84 0V-44H-62V-82H-40V-114H40V-82H62V-44H84V0Z", gray(98), edge: 2.5)
  lines(
    pen,
    "M-84-36q21 24 42 0q21 24 42 0q21 24 42 0q21 24 42 0M-62-74q20 22 41 0q21 22 42 0q20 22 41 0M-40-107q20 18 40 0q20 18 40 0",
    4.0,
    gray(55),
  )
  lines(pen, "M-96 0H96", 7.0, gray(80))
  placed(pen, dot(0.0, -114.0), 1.0, () => draw_couple(pen))
  pen.restore()
}

fn draw_couple(pen: Pen) {
  shape(pen, "M-18 0L-15-22H-5L-2 0Z", gray(10), edge: 1.5)
  shape(pen, "M0 0L7-22H13L22 0Z", gray(100), edge: 1.5)
  for x in [-10.0, 10.0] {
    disc(pen, dot(x, -27.0), 6.0, gray(92))
    stroke(pen, 1.5, gray(outline))
  }
}

// Draws the plate that sticks out of it, the heap, what's left of the icing, and the couple.
fn draw_heap(pen: Pen, size: F64) {
  placed(pen, dot(0.0, 0.0), size, () => {
    lines(pen, "M-120-50L20-150", 9.0, gray(80))
    shape(
      pen,
      "M-170 4C-190-22-146-34-126-30C-130-76-84-84-66-72C-60-126 6-132 22-96C56-120 100-88 92-54C126-66 150-44 144-26C186-30 196 6 160 8Q0 20-170 4Z",
      gray(98),
      edge: 3.0,
    )
    lines(
      pen,
      "M-100-34q14 26 36 6q16 24 38 2M-30-80q18 20 34-4M24-48q22 18 36-6q24 16 36 0",
      4.0,
      gray(55),
    )
    placed(pen, dot(62.0, -92.0), 1.5, tilt: 0.7, () => draw_couple(pen))
  })
}

// Dollops of cream fly up, and fall back beside the heap.
fn draw_spray(pen: Pen, since_crash: F64) {
  for dollop in 0..14 {
    flown = since_crash / (0.8 + F64(dollop % 4) * 0.2)
    if flown >= 1.0 { continue }
    offset =
      dot((F64(dollop) - 6.5) * 44.0 * flown, -(170.0 + F64(dollop % 4) * 70.0) * hump(flown))
    disc(
      pen,
      project(crash_site) + offset,
      F64(12 + dollop % 3 * 6) * (1.0 - 0.6 * flown),
      gray(98),
    )
    stroke(pen, 2.5, gray(outline))
  }
}

// Two hands pat the cake and carry it, while a third pulls the cloth back.
fn draw_waiters(pen: Pen, cake: Cake, time: F64) {
  reach = ease((time - mended_at + 1.9) / 0.9) - ease((time - 8.0) / 0.8)
  if reach == 0.0 { return }
  up = dot(0.0, -470.0 * (1.0 - reach))
  pat = 26.0 * hump(cake.ruin) * (time * 20.0).sin()
  waiter.draw_arm(pen, dot(130.0, 455.0) + cloth_top(cake.slip) + up, 0.7)
  for side in [-1.0, 1.0] {
    hand = project(cake.place) + dot(side * (108.0 + 60.0 * cake.ruin + pat), 6.0)
    waiter.draw_arm(pen, hand + up, 0.8, facing: side)
  }
}

// The rest of the cream hits the lens, above the shrews, and runs down it until it's gone.
pub fn draw_lens(pen: Pen, cake: Cake) {
  since = cake.since_crash else return
  for index, spot in [dot(250.0, 120.0), dot(420.0, 70.0), dot(800.0, 330.0), dot(1180.0, 140.0)] {
    time = since - 0.15 - 0.1 * F64(index)
    size = ease(time / 0.12) * ease((3.2 - time) / 1.2)
    if size == 0.0 { continue }
    placed(pen, spot + dot(0.0, 20.0 * time), size, facing: F64(index % 2 * 2 - 1), () => {
      shape(
        pen,
        "M-20-44C-10-80 26-76 24-44C60-70 88-36 54-12C92 10 64 46 36 30C46 100 8 104 8 46C-10 74-44 60-32 28C-86 40-86-12-50-14C-80-54-44-70-20-44Z",
        gray(98),
        edge: 3.0,
      )
    })
  }
}
