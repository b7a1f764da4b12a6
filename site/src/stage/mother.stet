// How a mother gets about.
import math { pi, tau }
import random { Rng }
import /site/src/rules/cards { Tally }
import /site/src/rules/cast { Family, Pup }
import ./body { Body }
import ./space { Point, bearing, half_width }

const stroll_speed = 62.0

pub type Mood = strolling | oblivious | puzzled | counting | fetching | tugging(Pup) | cuddling

// Something for a strolling mother to go round, and how much room to leave it.
pub data Obstacle { place: Point, berth: F64 }

pub data Mother {
  family: Family,
  body: Body,
  // The angle that she's walking at, and the spot that she's strolling to.
  course: F64,
  goal: Point,
  // She crosses the floor at about this depth, which keeps the families from piling up.
  lane: F64,
  // What she could feel on her tail a moment ago.
  load: Tally,
  mood: Mood = :strolling,
  mood_age: F64 = 0.0,
}

pub fn Mother.feel(edit self, mood: Mood) {
  if mood != @mood { (@mood, @mood_age) = (mood, 0.0) }
}

// Walks toward her goal, giving way to the `crowd`.
pub fn Mother.stroll(edit self, crowd: [Obstacle], dodge: Point, edit rng: Rng, seconds: F64) {
  if (@goal.x - @body.nose.x).abs() < 60.0 { @choose_goal(edit rng) }
  ahead = @body.nose + bearing(@course) * 45.0
  var wish = (@goal - @body.nose).flat().with_length(1.0) + dodge / 120.0

  // At the edge she has nowhere left to give way to, and a crowd could pin her there for good.
  if ahead.in_bounds() == ahead {
    for obstacle in crowd {
      overlap = obstacle.berth - obstacle.place.distance_to(ahead)
      if overlap > 0.0 {
        wish += (@body.nose - obstacle.place).with_length(overlap / 110.0)
      }
    }
  }

  @turn_to(wish, 1.5 * seconds)
  pace = stroll_speed + 5.0 * F64(Int(@family) % 4)
  @walk(bearing(@course) * pace + dodge, seconds)
}

pub fn Mother.stand(edit self, dodge: Point, seconds: F64) { @walk(dodge, seconds) }

// The longer she runs, the faster she goes and the tighter she turns, so she always gets there.
pub fn Mother.run_to(edit self, goal: Point, dodge: Point, seconds: F64) {
  @turn_to(goal - @body.nose, (5.0 + @mood_age * 2.0) * seconds)
  pace = min(130.0 + 30.0 * @mood_age, 420.0)
  @walk(bearing(@course) * pace + dodge * 0.6, seconds)
}

// Holds on at `hold`, and gives it a series of jerks. A calamity can carry her faster than she
// climbs.
pub fn Mother.hang_on(edit self, hold: Point, is_carried: Bool, seconds: F64) {
  speed = if is_carried { 900.0 } else { 560.0 }
  jerk = @body.heading * (-9.0 * (@mood_age * 11.0).sin().abs())
  @body.pull_to(@body.nose.toward(hold + jerk, speed * seconds), seconds)
  @course = @body.heading.angle()
}

fn Mother.turn_to(edit self, direction: Point, most: F64) {
  turn = (direction.angle() - @course + pi).floor_mod(tau) - pi
  @course = (@course + turn.clamp(-most, most)).floor_mod(tau)
}

fn Mother.walk(edit self, velocity: Point, seconds: F64) {
  @body.pull_to(@body.nose + (velocity + Point { y: -300.0 }) * seconds, seconds)
}

// Aims for the other side of the room.
fn Mother.choose_goal(edit self, edit rng: Rng) {
  z = max(@lane + (rng.float() - 0.5) * 90.0, 10.0)
  reach = (half_width(z) - 40.0) * (0.6 + 0.4 * rng.float())
  @goal = Point { x: -reach.copysign(@body.nose.x), z }
}
