// Draws the things that resemble tails, and whatever they're tied to.
import browser
import /site/src/rules/calamities { Calamity }
import /site/src/rules/cast { Prop }
import /site/src/stage/party { Party }
import /site/src/stage/props { Cord }
import ./balloons
import ./camera { Dot, dot, project, scale_at }
import ./ink { Pen, Shade, disc, gray, lines, outline, oval, placed, shape, stroke, wash }
import ./quiver

pub fn draw(pen: Pen, party: Party, prop: Prop) {
  cord = party.cords[Int(prop)]
  (strain, time) = (strain_on(party, prop), party.time)
  dots = quiver.shake(dots_along(cord), strain, time)
  scale = scale_at(cord.tip().z)
  match prop {
    :grooms_lace => draw_cord(pen, dots, 7.0 * scale, 62)
    :uncles_lace => draw_cord(pen, dots, 7.0 * scale, 92)
    :brides_ribbon => {
      draw_cord(pen, dots, 12.0 * scale, 100)
      placed(pen, dots[0], scale, () => shape(pen, bow, gray(100), edge: 3.0))
    }
    :white_streamer =>
      draw_cord(pen, curled(dots, 8, (15.0 - 12.0 * strain) * scale), 6.0 * scale, 98)
    :silver_streamer => draw_cord(pen, curled(dots, 5, 11.0 * scale), 5.0 * scale, 88)
    :cats_tail => draw_cord(pen, dots, 34.0 * scale, 11)
    :tassel => placed(pen, project(cord.tip()), scale, () => draw_tassel(pen))
    :white_balloon | :striped_balloon => {
      draw_cord(pen, dots, 3.0 * scale, 100)
      sway = 0.08 * (time * 1.3 + F64(Int(prop))).sin()
      placed(pen, dots[0], scale, tilt: sway, () => {
        if prop == :white_balloon {
          balloons.draw_white(pen, party)
        } else {
          balloons.draw_striped(pen)
        }
      })
    }
    :clockwork_mouse => {
      draw_cord(pen, dots, 3.0 * scale, 60)
      heading = cord.pieces[0].heading.x
      facing = max(heading.abs(), 0.4).copysign(heading)
      placed(pen, dots[0], scale, facing: facing, () => draw_mouse(pen, time))
    }
  }

  quiver.draw_marks(pen, place_for_marks(prop, dots), strain, time)

  // Every tail has a pale tip, which is the part that a pup goes for.
  disc(pen, project(cord.tip()), scale * if prop == :cats_tail { 18.0 } else { 6.0 }, gray(100))
  stroke(pen, 2.0, gray(outline))
}

fn strain_on(party: Party, prop: Prop) -> F64 {
  calamity = Calamity.all.first_where(calamity => calamity.prop == prop) else return 0.0
  party.strain(calamity)
}

// Shake lines go halfway along a cord. The tassel's is so long that this would be far back on the
// floor, so they go by its last piece, beside the tassel itself.
fn place_for_marks(prop: Prop, dots: [Dot]) -> Dot {
  if prop == :tassel { dots[dots.size - 2] } else { dots[dots.size / 2] }
}

fn dots_along(cord: Cord) -> List<Dot> {
  [project(cord.knot())] + cord.pieces.map(piece => project(piece.rump))
}

// This lies across the floor, under everyone, and ends at the top of the tassel.
pub fn draw_tassel_cord(pen: Pen, cord: Cord, strain: F64, time: F64) {
  (dots, scale) = (quiver.shake(dots_along(cord), strain, time), scale_at(cord.tip().z))
  knob = project(cord.tip()) - dot(0.0, 70.0 * scale)
  draw_cord(pen, dots[..dots.size - 3] + [knob], 6.0 * scale, 96)
}

fn draw_cord(pen: Pen, dots: [Dot], width: F64, shade: Shade) {
  pen.begin_path()
  pen.move_to(dots[0].x, dots[0].y)
  for index in 1..dots.size {
    end = dots[index].mix(dots[min(index + 1, dots.size - 1)], 0.5)
    pen.quadratic_curve_to(dots[index].x, dots[index].y, end.x, end.y)
  }

  stroke(pen, width + 3.0, gray(outline))
  stroke(pen, width, gray(shade))
}

// Winds a corkscrew round a line, with `per_piece` dots for each of its pieces.
fn curled(dots: [Dot], per_piece: Int, radius: F64) -> List<Dot> {
  curl = List.filled_by((dots.size - 1) * per_piece, index => {
    piece = index / per_piece
    middle = dots[piece].mix(dots[piece + 1], F64(index % per_piece) / F64(per_piece))
    middle + dot(F64(index).cos(), F64(index).sin() - 1.0) * radius
  })

  curl + [dots[dots.size - 1]]
}

const bow = "M0 0C-70-60-76 44 0 0C70-60 76 44 0 0M-9 0A9 9 0 1 0-9-1Z"

// Draws the fringe, its threads, the knob and the collar.
fn draw_tassel(pen: Pen) {
  shape(pen, "M-12-52C-20-34-34-20-36-2Q0 14 36-2C34-20 20-34 12-52Z", gray(98), edge: 3.0)
  lines(pen, "M-8-48L-24 0M-3-48L-9 3M3-48L9 3M8-48L24 0", 2.0, gray(45))
  disc(pen, dot(0.0, -70.0), 17.0, gray(98))
  stroke(pen, 3.0, gray(outline))
  shape(pen, "M-15-57H15V-46H-15Z", gray(25), edge: 3.0)
}

// Draws the turning key, the riveted tin body, the wheels and the ear.
fn draw_mouse(pen: Pen, time: F64) {
  oval(pen, dot(44.0, 18.0), 52.0, 8.0, wash(0, 0.3))
  placed(pen, dot(30.0, -32.0), 1.0, facing: (time * 5.0).cos(), () => {
    shape(pen, "M-3 0V-16C-26-6-26-40 0-26C26-40 26-6 3-16V0Z", gray(96), edge: 2.5)
  })

  shape(pen, "M0 8C-8-44 56-50 96 8Z", gray(72), edge: 2.5)
  lines(pen, "M46-30Q38-10 44 8M10 1h.1M22 1h.1M34 1h.1M10-12h.1M18-24h.1", 2.5, gray(25))
  for (middle, radius) in [
    (dot(18.0, 10.0), 8.0), (dot(66.0, 10.0), 8.0), (dot(57.0, -27.0), 10.0),
  ] {
    disc(pen, middle, radius, gray(45))
    stroke(pen, 2.5, gray(outline))
  }

  lines(pen, "M72-8h.1M96 6h.1", 7.0, gray(outline))
}
