// The lamp that the white streamer hangs from, and the dark when it's pulled out. The light only
// ever fades, so that nothing flashes.
import browser
import /site/src/rules/cast { Prop }
import /site/src/stage/fright { swell }
import /site/src/stage/party { Party }
import /site/src/stage/space { ease }
import ./camera { Dot, dot, frame_height, frame_width, project }
import ./cat_figure
import ./ink { Pen, disc, glow, gray, lines, oval, placed, shape, wash }
import ./shrew { Pose }
import ./waiter

// The waiter's match gets to the lamp this many seconds in.
const relit_at = 5.3

fn darkness(party: Party) -> F64 {
  age = party.story.calamities.age(:lights) else return 0.0
  ease(age / 0.5) - ease((age - relit_at) / 0.9)
}

pub fn draw(pen: Pen, party: Party) {
  // It hangs above the frame, until a pull draws it down.
  droop = max(0.85 * party.strain(:lights), swell(party.story.calamities, :lights, 0.6))
  if droop == 0.0 { return }
  flame = dot(project(party.cords[Int(Prop.white_streamer)].knot()).x, 350.0 * droop - 60.0)
  dark = darkness(party)
  tilt = 0.1 * droop * (party.time * 5.0).sin()
  placed(pen, flame, 1.0, tilt: tilt, () => draw_lamp(pen, droop * (1.0 - dark)))

  pen.fill_style = wash(0, 0.93 * dark)
  pen.fill_rect(-10, -10, frame_width + 20.0, frame_height + 20.0)
  pen.global_alpha = dark.powi(4)
  if dark > 0.0 { draw_everyones_eyes(pen, party) }
  pen.global_alpha = 1.0
  if party.story.calamities.age(:lights) is some(age) { draw_match(pen, flame, age) }
}

// Draws the light, the rod, the globe, the shade and its fringe.
fn draw_lamp(pen: Pen, brightness: F64) {
  glow(pen, dot(0.0, 0.0), 190.0, 0.6 * brightness)
  lines(pen, "M0-100V-400", 8.0, gray(55))
  disc(pen, dot(0.0, 0.0), 38.0, gray((35.0 + 65.0 * brightness).to_int_clamped(0, 100)))
  shape(
    pen,
    "M-104-24Q-84-96-20-112H20Q84-96 104-24q-26 24-52 0q-26 24-52 0q-26 24-52 0q-26 24-52 0Z",
    gray(70),
    edge: 4.0,
  )
  lines(pen, "M-52-26Q-44-80-12-110M0-26V-110M52-26Q44-80 12-110", 3.0, gray(35))
}

fn draw_everyones_eyes(pen: Pen, party: Party) {
  for index, body in party.bodies() {
    pose = Pose.of(body)
    draw_eyes(pen, pose.at(0.31, 0.43), pose.size * 0.12, party.time * 2.0 + F64(index))
  }

  cats_eye = 36.0 * camera.scale_at(party.cat.paws.place.z)
  draw_eyes(pen, cat_figure.between_eyes(party.cat), cats_eye, party.time)

  // The dancers have bent down to see what's going on.
  for index, dancer in party.dancers {
    middle = dot(project(dancer.hip).x, 230.0 + 65.0 * F64(index))
    draw_eyes(pen, middle, 36.0 * camera.scale_at(dancer.hip.z), party.time * 2.0 + F64(index))
  }
}

// A pair of eyes, which dart from side to side as `glance` goes up.
fn draw_eyes(pen: Pen, middle: Dot, radius: F64, glance: F64) {
  look = dot((glance.sin() * 3.0).clamp(-1.0, 1.0) * radius * 0.4, 0.0)
  for side in [-1.05, 1.05] {
    eye = middle + dot(side * radius, 0.0)
    oval(pen, eye, radius, radius * 1.35, gray(100))
    oval(pen, eye + look, radius * 0.45, radius * 0.6, gray(0))
  }
}

fn draw_match(pen: Pen, lamp: Dot, age: F64) {
  reach = ease((age - relit_at + 1.7) / 1.2) - ease((age - relit_at - 0.5) / 0.9)
  if reach == 0.0 { return }
  fumble = 90.0 * (1.0 - ease((age - relit_at + 0.6) / 0.6))
  tip = dot(lamp.x - 34.0 - fumble, -120.0 + (lamp.y + 150.0) * reach)
  glow(pen, tip, 110.0, 0.5)
  placed(pen, tip, 1.0, () => {
    lines(pen, "M0 0L-100 14", 7.0, gray(85))
    shape(pen, "M0 8C-22 0-8-22 2-42C8-22 22 0 0 8Z", gray(100), edge: 2.0)
  })

  waiter.draw_arm(pen, tip + dot(-110.0, 30.0), 1.1, facing: -1.0)
}
