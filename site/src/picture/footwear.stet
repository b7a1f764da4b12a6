// Draws what's on a dancer's foot, facing right, with the origin under the middle of the sole.
import browser
import ./camera { dot }
import ./ink { Pen, Shade, gray, lines, outline, placed, shape, stroke, wash }

// This much of an ankle shows once the foot is out of its shoe.
pub const longest_ankle = 75.0

// Draws the upper, its panels and stitching, the lacing, the shine and the sole.
pub fn draw_oxford(pen: Pen, shade: Shade, is_two_tone: Bool) {
  shape(
    pen,
    "M-160-26C-174-70-160-110-150-160L-30-160C-15-118 45-92 105-80C155-74 178-48 170-18Z",
    gray(shade),
    edge: 4.0,
  )
  if is_two_tone {
    shape(
      pen,
      "M-84-24C-84-70-104-104-140-124L-44-134C-24-92 20-80 40-98L84-85C96-62 64-40 24-20Z",
      gray(95),
      edge: 3.0,
    )
    lines(
      pen,
      "M100-72h.1M96-58h.1M87-46h.1M75-37h.1M61-29h.1M-95-36h.1M-98-53h.1M-104-70h.1M-114-86h.1M-127-99h.1",
      5.0,
      gray(80),
    )
  } else {
    lines(pen, "M92-82Q76-55 80-20M-36-128Q-70-70-50-24", 2.5, gray(34))
  }

  lines(
    pen,
    "M-22-140l-16 12M-8-127l-16 13M8-116l-15 13M25-107l-13 13",
    5.0,
    gray(if is_two_tone { 30 } else { 70 }),
  )
  lines(pen, "M116-68Q146-62 155-44M-150-50Q-156-74-148-98", 8.0, wash(100, 0.7))
  shape(pen, "M-164-30L174-21Q179-8 164-4Q90 4 30 0Q-20-6-70-17V0H-160Z", gray(22), edge: 4.0)
}

// An oxford with no foot in it, whose lining shows.
pub fn draw_empty_oxford(pen: Pen, shade: Shade) {
  draw_oxford(pen, shade, is_two_tone: false)
  shape(pen, "M-150-160Q-90-184-30-160Q-90-138-150-160Z", gray(45), edge: 4.0)
}

// As much of a striped sock as shows below the trouser leg.
pub fn draw_ankle(pen: Pen, bared: F64) {
  placed(pen, dot(0.0, longest_ankle - bared), 1.0, () => {
    shape(pen, "M-146-240H-38V-130H-146Z", gray(90), edge: 4.0)
    lines(pen, "M-138-186H-46M-138-156H-46", 14.0, gray(30))
  })
}

// Draws the sock, its stripes, its darned heel, the hole, and the big toe that sticks out of that.
pub fn draw_sock(pen: Pen) {
  shape(
    pen,
    "M-146-140C-150-100-166-60-158-28Q-150 0-110 0H100C150 0 150-72 100-78C40-84-30-100-38-140",
    gray(90),
    edge: 4.0,
  )
  lines(pen, "M-142-122L-42-114M-70-10L-14-90M-14-9L18-80M36-9L50-74", 14.0, gray(30))
  shape(pen, "M-158-72Q-104-66-104 0Q-170 4-158-72Z", gray(52), edge: 3.0)
  shape(pen, "M96-80L80-66L90-56L74-44L90-34L84-18L104-20L116-6L140-30L132-66Z", gray(outline))
  shape(
    pen,
    "M98-58C110-70 116-104 146-104C180-102 180-62 152-44C136-32 118-24 104-32Z",
    gray(99),
    edge: 4.0,
  )
  shape(pen, "M136-92Q150-102 162-90Q164-76 150-74Q136-78 136-92Z", gray(78), edge: 2.5)
}

// Draws the foot, and over it the heel, the upper, the strap, its button and the shine.
pub fn draw_high_heel(pen: Pen, shade: Shade, stocking: Shade) {
  shape(pen, "M-122-215Q-122-180-136-150L-100-90L40-20L100-46C20-84-44-140-53-215Z", gray(stocking))
  lines(pen, "M-123-216Q-122-180-136-150M100-46C20-84-42-138-52-216", 4.0, gray(outline))
  shape(pen, "M-146-104C-122-70-116-40-126 0H-88C-98-36-92-60-66-74Z", gray(shade), edge: 4.0)
  shape(
    pen,
    "M-134-162C-156-134-154-100-130-88C-60-76-30-6 40 0H140Q178-4 166-18Q140-44 84-58C50-30 0-56-34-96C-66-130-96-146-134-162Z",
    gray(shade),
    edge: 4.0,
  )
  shape(pen, "M-72-124L-32-164L-20-147L-58-112Z", gray(shade), edge: 3.0)
  ink.disc(pen, dot(-62.0, -116.0), 9.0, gray(100))
  stroke(pen, 3.0, gray(outline))
  lines(pen, "M98-42Q128-32 146-19M-136-136Q-142-118-132-104", 6.0, gray(72))
}
