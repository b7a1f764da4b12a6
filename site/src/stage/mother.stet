// How a mother gets about.
import math { pi, tau }
import random { Rng }
import /site/src/rules/cast { Family }
import ./body { Body }
import ./space { Point, bearing, half_width }

const stroll_speed = 62.0

// Mothers stroll in the front of the room, where their pups are large enough to click.
const promenade_depth = 680.0

pub data Mother {
  family: Family,
  body: Body,
  // The angle that she's walking at, and the spot that she's strolling to.
  course: F64,
  goal: Point,
}

// Walks toward her goal, giving way to the shrews in `crowd`.
pub fn Mother.stroll(edit self, crowd: [Point], dodge: Point, seconds: F64) {
  ahead = @body.nose + bearing(@course) * 45.0
  var wish = (@goal - @body.nose).flat().with_length(1.0) + dodge / 120.0
  for shrew in crowd {
    nearness = 1.0 - shrew.distance_to(ahead) / 95.0
    if nearness > 0.0 { wish += (@body.nose - shrew).with_length(nearness * 1.2) }
  }

  @turn_to(wish, 1.5 * seconds)
  pace = stroll_speed + 5.0 * F64(Int(@family) % 4)
  @walk(bearing(@course) * pace + dodge, seconds)
}

fn Mother.turn_to(edit self, direction: Point, most: F64) {
  turn = (direction.angle() - @course + pi).floor_mod(tau) - pi
  @course = (@course + turn.clamp(-most, most)).floor_mod(tau)
}

fn Mother.walk(edit self, velocity: Point, seconds: F64) {
  @body.pull_to(@body.nose + (velocity + Point { y: -300.0 }) * seconds, seconds)
}

// Of a few spots picked at random, returns the one that's furthest from all that are `taken`.
pub fn quiet_spot(edit rng: Rng, taken: [Point]) -> Point {
  var best = Point {}, most_room = -1.0
  for _ in 0..4 {
    z = 25.0 + promenade_depth * rng.float().pow(1.3)
    spot = Point { x: (rng.float() * 2.0 - 1.0) * (half_width(z) - 70.0), z }
    room = taken.map(other => other.distance_to(spot)).min() else 0.0
    if room > most_room { (best, most_room) = (spot, room) }
  }

  best
}
