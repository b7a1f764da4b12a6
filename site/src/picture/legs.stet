// Draws as much of the dancers as fits in the frame, from their enormous shoes up.
import browser
import math { pi }
import /site/src/stage/dancers { Dancer, Guest }
import /site/src/stage/shoes { Shoe, eyelet_height }
import /site/src/stage/space { Point }
import ./camera { Dot, dot, project, scale_at }
import ./footwear
import ./ink { Pen, Shade, gray, lines, oval, placed, shape, stroke, trace_bend, wash }

data Outfit { shoe: Shade, leg: Shade, skirt: Shade? = none, is_two_tone: Bool = false }

table outfit_of(guest: Guest) -> Outfit {
  :groom => Outfit { shoe: 7, leg: 17 }
  :bride => Outfit { shoe: 97, leg: 80, skirt: 94 }
  :uncle => Outfit { shoe: 16, leg: 44, is_two_tone: true }
  :aunt  => Outfit { shoe: 11, leg: 50, skirt: 20 }
}

// Shoes rock on the ball, or back on the heel, so that no part dips below the sole.
const ball = dot(110.0, 0.0)
const heel = dot(-150.0, 0.0)

// How a leg stands in the frame. The shoe rocks on its `rocker`, which is drawn at `pivot`.
data Stance { rocker: Dot, pivot: Dot, hip: Dot, scale: F64, facing: F64, tilt: F64 }

fn Stance.of(shoe: Shoe, hip: Point) -> Stance {
  // A shoe that's turning round is seen end on, where it still has some width.
  facing = max(shoe.facing.abs(), 0.55).copysign(shoe.facing)
  (scale, tilt) = (scale_at(shoe.place.z), shoe.heel_lift * 0.16)
  rocker = if tilt < 0.0 { heel } else { ball }
  pivot = project(shoe.place) + dot(rocker.x * facing, 0.0) * scale
  Stance { rocker, pivot, hip: project(Point { ..hip, z: shoe.place.z }), scale, facing, tilt }
}

// Draws with the origin under the middle of the sole.
fn Stance.at_foot(self, pen: Pen, draw: fn()) {
  placed(pen, @pivot, @scale, facing: @facing, tilt: @tilt, () => {
    pen.translate(-@rocker.x, 0)
    draw()
  })
}

// Draws with the origin at the ankle, which is `height` above the sole, and leaning to the hip.
fn Stance.along_leg(self, pen: Pen, height: F64, draw: fn()) {
  from_pivot = (dot(-88.0, -height) - @rocker).rotate(dot(@tilt.cos(), @tilt.sin()))
  ankle = @pivot + from_pivot.times(dot(@facing, 1.0)) * @scale
  lean = ((@hip.x - ankle.x) * @facing.sign()).atan2(ankle.y - @hip.y)
  placed(pen, ankle, @scale, facing: (@facing + @facing.sign()) / 2.0, tilt: lean, draw)
}

pub fn draw_shadow(pen: Pen, shoe: Shoe) {
  scale = scale_at(shoe.place.z)
  darkness = 0.24 / (1.0 + shoe.place.y / 90.0)
  for size in [1.0, 1.25] {
    oval(
      pen,
      project(shoe.place.flat()),
      170.0 * size * scale,
      26.0 * size * scale * scale,
      wash(0, darkness),
    )
  }
}

// The `strain` on this shoe's lace works the foot out of it.
pub fn draw_leg(pen: Pen, dancer: Dancer, foot: Int, strain: F64) {
  shoe = dancer.shoes[foot]
  (outfit, stance) = (outfit_of(dancer.guest), Stance.of(shoe, dancer.hip))
  match shoe.footwear {
    :empty(spin) => draw_lost_shoe(pen, shoe, stance, outfit, spin)
    :sock => draw_leg_in_trousers(pen, stance, outfit, 1.0, () => footwear.draw_sock(pen))
    :worn if outfit.skirt is none => draw_leg_in_trousers(pen, stance, outfit, strain, () => {
      footwear.draw_oxford(pen, outfit.shoe, outfit.is_two_tone)
    })
    :worn => draw_leg_in_stocking(pen, stance, outfit)
  }
}

// It spins about its eyelet, so that it stays on its lace.
fn draw_lost_shoe(pen: Pen, shoe: Shoe, stance: Stance, outfit: Outfit, spin: F64) {
  eyelet = project(shoe.place + Point { y: eyelet_height })
  placed(pen, eyelet, stance.scale, facing: stance.facing, tilt: stance.tilt - spin, () => {
    pen.translate(0, eyelet_height)
    footwear.draw_empty_oxford(pen, outfit.shoe)
  })
}

// A trouser leg hangs over the foot, and rides up as `slip` goes from 0 to 1.
fn draw_leg_in_trousers(pen: Pen, stance: Stance, outfit: Outfit, slip: F64, draw_foot: fn()) {
  bared = footwear.longest_ankle * slip
  stance.at_foot(pen, () => {
    if bared > 0.0 { footwear.draw_ankle(pen, bared) }
    draw_foot()
  })

  stance.along_leg(pen, 138.0 + bared, () => draw_trouser(pen, outfit.leg))
}

// A stocking goes behind the foot.
fn draw_leg_in_stocking(pen: Pen, stance: Stance, outfit: Outfit) {
  stance.along_leg(pen, 205.0, () => draw_stocking(pen, outfit.leg))
  stance.at_foot(pen, () => footwear.draw_high_heel(pen, outfit.shoe, outfit.leg))
}

fn draw_stocking(pen: Pen, shade: Shade) {
  shape(
    pen,
    "M-34 14C-30-110-92-210-88-340C-86-430-60-470-70-600H80C66-420 30-140 36 14Z",
    gray(shade),
    edge: 4.0,
  )
  lines(pen, "M-22 0C-20-110-78-210-74-340", 3.0, wash(0, 0.4))
  lines(pen, "M14-40Q16-200 34-360", 14.0, wash(100, 0.22))
}

fn draw_trouser(pen: Pen, shade: Shade) {
  shape(pen, "M-80 6Q-104-500-128-1300H128Q112-500 88 6Z", gray(shade), edge: 4.0)
  shape(pen, "M-80 6Q-104-500-128-1300H-60L-40 6Z", wash(0, 0.25))
  lines(
    pen,
    "M-56 0L-90-1300M-26 0L-44-1300M4 0V-1300M34 0L50-1300M62 0L92-1300",
    2.0,
    wash(100, 0.2),
  )
  shape(pen, "M-86-30Q0-18 94-34L92 6Q0 24-84 12Z", gray(shade), edge: 4.0)
}

const scallop_count = 11

pub fn draw_skirt(pen: Pen, dancer: Dancer, time: F64) {
  shade = outfit_of(dancer.guest).skirt else return
  hem = List.filled_by(scallop_count + 1, index => project(hem_point(dancer, index, time)))
  scale = scale_at(dancer.hip.z)
  for index in 0..scallop_count {
    (left, right) = (hem[index], hem[index + 1])
    waist = project(dancer.hip + Point { x: F64(index) * 26.0 - 143.0 })
    dip = left.mix(right, 0.5) + dot(0.0, 46.0 * scale)
    pen.begin_path()
    trace_bend(pen, left, dip, right)
    pen.line_to(waist.x + 26.0 * scale, waist.y)
    pen.line_to(waist.x, waist.y)
    pen.close_path()
    pen.fill_style = gray(shade - index % 2 * 7)
    pen.fill()
    stroke(pen, 2.5 * scale, wash(0, 0.35))
    for row in 1..=3 {
      bead = dip.mix(waist, 0.025 + F64(row) * 0.03)
      ink.disc(pen, bead, (8.5 - F64(row) * 1.7) * scale, gray(66))
    }
  }
}

// Goes round the near half of the hem, from left to right.
fn hem_point(dancer: Dancer, index: Int, time: F64) -> Point {
  angle = pi * (1.0 + F64(index) / F64(scallop_count))
  ripple = 20.0 * (angle * 3.0 + time * 2.6).sin()
  dancer.hem()
    + Point { x: 270.0 * angle.cos(), y: ripple + 40.0 * angle.sin(), z: 90.0 * angle.sin() }
}
