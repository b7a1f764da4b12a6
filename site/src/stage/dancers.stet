// The dance, from the knees down. Where a foot goes depends only on the dancers' clock.
import math { pi, tau }
import ./shoes { Shoe }
import ./space { Point, bearing, ease }

pub const bar_seconds = 1.2

const bars_to_a_lap = 44.0
const bars_to_a_turn = 17.0
const hip_height = 1250.0

// `couple` is how far round the floor a dancer starts, and `side` how far round their partner.
pub table Guest | couple: F64 | side: F64 {
  groom         | 0.0         | 0.5
  bride         | 0.0         | 0.0
  uncle         | 0.5         | 0.62
  aunt          | 0.5         | 0.12
}

// The dancers' own clock. They stop for a calamity, but only for whole bars, which keeps them in
// time with the piano.
pub data DanceClock { time: F64 = 0.0, is_stopped: Bool = false }

pub fn DanceClock.catch_up(edit self, film_time: F64, seconds: F64, is_calamity: Bool) {
  into_bar = film_time.floor_mod(bar_seconds)
  if into_bar < seconds and is_calamity != @is_stopped {
    @time += if is_calamity { seconds - into_bar } else { into_bar }
    @is_stopped = is_calamity
  } else if not @is_stopped {
    @time += seconds
  }
}

pub data Dancer { guest: Guest, hip: Point, shoes: List<Shoe> }

pub fn Dancer.at(guest: Guest, time: F64) -> Dancer {
  bar = time / bar_seconds
  Dancer {
    guest,
    hip: (middle_of_couple(guest, bar) + outward(guest, bar) * 1.15).at_height(hip_height),
    shoes: [shoe_at(guest, bar, 0), shoe_at(guest, bar, 1)],
  }
}

// The middle of the hem, for a dancer who wears a skirt.
pub fn Dancer.hem(self) -> Point {
  ankles = @shoes.map(shoe => shoe.place - Point { x: 88.0 * shoe.facing })
  ankles[0].mix(ankles[1], 0.5).mix(@hip, 0.3).at_height(440.0)
}

pub fn Dancer.move_by(edit self, offset: Point) {
  @hip += offset
  for edit shoe in @shoes {
    shoe.place += offset
    shoe.landing += offset
  }
}

fn middle_of_couple(guest: Guest, bar: F64) -> Point {
  around = bearing(tau * (bar / bars_to_a_lap + guest.couple) - 2.3)
  Point { x: 110.0 + 470.0 * around.x, z: 830.0 + 330.0 * around.z }
}

// From the middle of the couple to this dancer.
fn outward(guest: Guest, bar: F64) -> Point {
  around = bearing(tau * (bar / bars_to_a_turn + guest.side) - 0.9)
  Point { x: 215.0 * around.x, z: 180.0 * around.z }
}

// Each foot steps in one bar, and stands for the next.
fn shoe_at(guest: Guest, bar: F64, foot: Int) -> Shoe {
  phase = (bar + F64(foot)).floor_mod(2.0)
  (left_at, lands_at) = (bar - phase - 0.5, bar - phase + 1.5)
  swing = ease(phase / 0.9)
  landing = footprint(guest, lands_at, foot)
  (faced, will_face) = (facing(guest, left_at), facing(guest, lands_at))
  Shoe {
    place: footprint(guest, left_at, foot).mix(landing, swing).at_height(85.0 * (swing * pi).sin()),
    landing,
    facing: faced + (will_face - faced) * ease(swing * 2.0 - 0.5),
    heel_lift: if phase < 0.9 { 1.0 - swing } else { ease((phase - 1.45) / 0.55) },
  }
}

fn footprint(guest: Guest, bar: F64, foot: Int) -> Point {
  apart = Point { x: 30.0, z: 72.0 } * if foot == 0 { -1.0 } else { 1.0 }
  middle_of_couple(guest, bar) + outward(guest, bar) + apart
}

fn facing(guest: Guest, bar: F64) -> F64 {
  if outward(guest, bar).x > 0.0 { -1.0 } else { 1.0 }
}

test "feet never jump, and one of them is always on the floor" {
  for guest in Guest.all {
    for tick in 0..3000 {
      (now, next) = (Dancer.at(guest, F64(tick) * 0.02), Dancer.at(guest, F64(tick + 1) * 0.02))
      expect now.shoes.any(shoe => shoe.place.y < 0.001)
      for foot, shoe in now.shoes { expect shoe.place.distance_to(next.shoes[foot].place) < 12.0 }
    }
  }
}
