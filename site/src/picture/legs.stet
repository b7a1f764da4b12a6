// Draws the dancers' enormous shoes, and as much of the dancers as fits in the frame.
import browser
import math { pi }
import /site/src/stage/dancers { Dancer, Guest }
import /site/src/stage/shoes { Shoe }
import /site/src/stage/space { Point }
import ./camera { Dot, dot, project, scale_at }
import ./ink { Pen, Shade, gray, lines, outline, oval, placed, shape, stroke, trace_bend, wash }

data Outfit { shoe: Shade, leg: Shade, skirt: Shade? = none }

table outfit_of(guest: Guest) -> Outfit {
  :groom => Outfit { shoe: 7, leg: 17 }
  :bride => Outfit { shoe: 97, leg: 80, skirt: 94 }
  :uncle => Outfit { shoe: 16, leg: 44 }
  :aunt  => Outfit { shoe: 11, leg: 50, skirt: 20 }
}

// Shoes are drawn facing right, with the origin under the middle of the sole. They rock on the
// ball, or back on the heel, so that no part dips below the sole.
const ball = dot(110.0, 0.0)
const heel = dot(-150.0, 0.0)

pub fn draw_shadow(pen: Pen, shoe: Shoe) {
  scale = scale_at(shoe.place.z)
  darkness = 0.24 / (1.0 + shoe.place.y / 90.0)
  for size in [1.0, 1.25] {
    oval(
      pen,
      project(shoe.place.flat()),
      170.0 * size * scale,
      26.0 * size * scale * scale,
      wash(0, darkness),
    )
  }
}

// The `strain` on this shoe's lace works the foot out of it.
pub fn draw_leg(pen: Pen, dancer: Dancer, foot: Int, strain: F64) {
  shoe = dancer.shoes[foot]
  outfit = outfit_of(dancer.guest)
  scale = scale_at(shoe.place.z)

  // A shoe that's turning round is seen end on, where it still has some width.
  facing = max(shoe.facing.abs(), 0.55).copysign(shoe.facing)
  tilt = shoe.heel_lift * 0.16
  if shoe.footwear is :empty(spin) {
    eyelet = project(shoe.place + Point { y: 112.0 })
    placed(pen, eyelet, scale, facing: facing, tilt: tilt - spin, () => {
      pen.translate(0, 112)
      draw_oxford(pen, outfit, false)
      shape(pen, "M-150-160Q-90-184-30-160Q-90-138-150-160Z", gray(45), edge: 4.0)
    })

    return
  }

  bared = if shoe.footwear == :sock { 75.0 } else { 75.0 * strain }
  rocker = if tilt < 0.0 { heel } else { ball }
  pivot = project(shoe.place) + dot(rocker.x * facing, 0.0) * scale
  socket = if outfit.skirt is none { dot(-88.0, -138.0 - bared) } else { dot(-88.0, -205.0) }
  ankle =
    pivot + (socket - rocker).rotate(dot(tilt.cos(), tilt.sin())).times(dot(facing, 1.0)) * scale
  hip = project(Point { ..dancer.hip, z: shoe.place.z })

  if outfit.skirt is not none {
    along_leg(pen, ankle, hip, scale, facing, () => draw_stocking(pen, outfit.leg))
  }

  placed(pen, pivot, scale, facing: facing, tilt: tilt, () => {
    pen.translate(-rocker.x, 0)
    if bared > 0.0 { draw_ankle(pen, bared) }
    if shoe.footwear == :sock {
      draw_sock(pen)
    } else if outfit.skirt is none {
      draw_oxford(pen, outfit, dancer.guest == :uncle)
    } else {
      draw_heel(pen, outfit)
    }
  })

  if outfit.skirt is none {
    along_leg(pen, ankle, hip, scale, facing, () => draw_trouser(pen, outfit.leg))
  }
}

fn along_leg(pen: Pen, ankle: Dot, hip: Dot, scale: F64, facing: F64, draw: fn()) {
  lean = ((hip.x - ankle.x) * facing.sign()).atan2(ankle.y - hip.y)
  placed(pen, ankle, scale, facing: (facing + facing.sign()) / 2.0, tilt: lean, draw)
}

// Draws the upper, its panels and stitching, the lacing, the shine and the sole.
fn draw_oxford(pen: Pen, outfit: Outfit, is_two_tone: Bool) {
  shape(
    pen,
    "M-160-26C-174-70-160-110-150-160L-30-160C-15-118 45-92 105-80C155-74 178-48 170-18Z",
    gray(outfit.shoe),
    edge: 4.0,
  )
  if is_two_tone {
    shape(
      pen,
      "M-84-24C-84-70-104-104-140-124L-44-134C-24-92 20-80 40-98L84-85C96-62 64-40 24-20Z",
      gray(95),
      edge: 3.0,
    )
    lines(
      pen,
      "M100-72h.1M96-58h.1M87-46h.1M75-37h.1M61-29h.1M-95-36h.1M-98-53h.1M-104-70h.1M-114-86h.1M-127-99h.1",
      5.0,
      gray(80),
    )
  } else {
    lines(pen, "M92-82Q76-55 80-20M-36-128Q-70-70-50-24", 2.5, gray(34))
  }

  lines(
    pen,
    "M-22-140l-16 12M-8-127l-16 13M8-116l-15 13M25-107l-13 13",
    5.0,
    gray(if is_two_tone { 30 } else { 70 }),
  )
  lines(pen, "M116-68Q146-62 155-44M-150-50Q-156-74-148-98", 8.0, wash(100, 0.7))
  shape(pen, "M-164-30L174-21Q179-8 164-4Q90 4 30 0Q-20-6-70-17V0H-160Z", gray(22), edge: 4.0)
}

// As much of a striped sock as shows below the trouser leg.
fn draw_ankle(pen: Pen, bared: F64) {
  placed(pen, dot(0.0, 75.0 - bared), 1.0, () => {
    shape(pen, "M-146-240H-38V-130H-146Z", gray(90), edge: 4.0)
    lines(pen, "M-138-186H-46M-138-156H-46", 14.0, gray(30))
  })
}

// Draws the sock, its stripes, its darned heel, the hole, and the big toe that sticks out of that.
fn draw_sock(pen: Pen) {
  shape(
    pen,
    "M-146-140C-150-100-166-60-158-28Q-150 0-110 0H100C150 0 150-72 100-78C40-84-30-100-38-140",
    gray(90),
    edge: 4.0,
  )
  lines(pen, "M-142-122L-42-114M-70-10L-14-90M-14-9L18-80M36-9L50-74", 14.0, gray(30))
  shape(pen, "M-158-72Q-104-66-104 0Q-170 4-158-72Z", gray(52), edge: 3.0)
  shape(pen, "M96-80L80-66L90-56L74-44L90-34L84-18L104-20L116-6L140-30L132-66Z", gray(outline))
  shape(
    pen,
    "M98-58C110-70 116-104 146-104C180-102 180-62 152-44C136-32 118-24 104-32Z",
    gray(99),
    edge: 4.0,
  )
  shape(pen, "M136-92Q150-102 162-90Q164-76 150-74Q136-78 136-92Z", gray(78), edge: 2.5)
}

// Draws the foot, and over it the heel, the upper, the strap, its button and the shine.
fn draw_heel(pen: Pen, outfit: Outfit) {
  shape(
    pen,
    "M-122-215Q-122-180-136-150L-100-90L40-20L100-46C20-84-44-140-53-215Z",
    gray(outfit.leg),
  )
  lines(pen, "M-123-216Q-122-180-136-150M100-46C20-84-42-138-52-216", 4.0, gray(outline))
  shape(pen, "M-146-104C-122-70-116-40-126 0H-88C-98-36-92-60-66-74Z", gray(outfit.shoe), edge: 4.0)
  shape(
    pen,
    "M-134-162C-156-134-154-100-130-88C-60-76-30-6 40 0H140Q178-4 166-18Q140-44 84-58C50-30 0-56-34-96C-66-130-96-146-134-162Z",
    gray(outfit.shoe),
    edge: 4.0,
  )
  shape(pen, "M-72-124L-32-164L-20-147L-58-112Z", gray(outfit.shoe), edge: 3.0)
  ink.disc(pen, dot(-62.0, -116.0), 9.0, gray(100))
  stroke(pen, 3.0, gray(outline))
  lines(pen, "M98-42Q128-32 146-19M-136-136Q-142-118-132-104", 6.0, gray(72))
}

fn draw_stocking(pen: Pen, shade: Shade) {
  shape(
    pen,
    "M-34 14C-30-110-92-210-88-340C-86-430-60-470-70-600H80C66-420 30-140 36 14Z",
    gray(shade),
    edge: 4.0,
  )
  lines(pen, "M-22 0C-20-110-78-210-74-340", 3.0, wash(0, 0.4))
  lines(pen, "M14-40Q16-200 34-360", 14.0, wash(100, 0.22))
}

fn draw_trouser(pen: Pen, shade: Shade) {
  shape(pen, "M-80 6Q-104-500-128-1300H128Q112-500 88 6Z", gray(shade), edge: 4.0)
  shape(pen, "M-80 6Q-104-500-128-1300H-60L-40 6Z", wash(0, 0.25))
  lines(
    pen,
    "M-56 0L-90-1300M-26 0L-44-1300M4 0V-1300M34 0L50-1300M62 0L92-1300",
    2.0,
    wash(100, 0.2),
  )
  shape(pen, "M-86-30Q0-18 94-34L92 6Q0 24-84 12Z", gray(shade), edge: 4.0)
}

const scallop_count = 11

pub fn draw_skirt(pen: Pen, dancer: Dancer, time: F64) {
  shade = outfit_of(dancer.guest).skirt else return
  hem = List.filled_by(scallop_count + 1, index => project(hem_point(dancer, index, time)))
  scale = scale_at(dancer.hip.z)
  for index in 0..scallop_count {
    (left, right) = (hem[index], hem[index + 1])
    waist = project(dancer.hip + Point { x: F64(index) * 26.0 - 143.0 })
    dip = left.mix(right, 0.5) + dot(0.0, 46.0 * scale)
    pen.begin_path()
    trace_bend(pen, left, dip, right)
    pen.line_to(waist.x + 26.0 * scale, waist.y)
    pen.line_to(waist.x, waist.y)
    pen.close_path()
    pen.fill_style = gray(shade - index % 2 * 7)
    pen.fill()
    stroke(pen, 2.5 * scale, wash(0, 0.35))
    for row in 1..=3 {
      bead = dip.mix(waist, 0.025 + F64(row) * 0.03)
      ink.disc(pen, bead, (8.5 - F64(row) * 1.7) * scale, gray(66))
    }
  }
}

// Goes round the near half of the hem, from left to right.
fn hem_point(dancer: Dancer, index: Int, time: F64) -> Point {
  angle = pi * (1.0 + F64(index) / F64(scallop_count))
  ripple = 20.0 * (angle * 3.0 + time * 2.6).sin()
  dancer.hem()
    + Point { x: 270.0 * angle.cos(), y: ripple + 40.0 * angle.sin(), z: 90.0 * angle.sin() }
}
