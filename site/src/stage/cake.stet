// The cloth slides, the cake teeters and falls, and the waiters pat it into shape and put it back.
// All of that is behind the shrews' floor, so it can't land on one. The times are in seconds from
// the start.
import math { pi }
import ./space { Point, ease, hump }

const on_table = Point { x: -1340.0, y: 578.0, z: 1700.0 }
pub const crash_site = Point { x: -560.0, z: 1700.0 }

// How far the cloth carries the cake to the table's edge, and its own corner toward the floor.
const to_edge = Point { x: 270.0 }
const corner_drop = Point { x: 185.0, y: -115.0 }

const falls_at = 2.0
const lands_at = 2.7
pub const mended_at = 6.2

pub data Cake {
  // The middle of its plate.
  place: Point = on_table,
  tilt: F64 = 0.0,
  // These go from 0 to 1: how far the cloth has slid, and how much of the cake is a heap.
  slip: F64 = 0.0,
  ruin: F64 = 0.0,
  // How long ago it hit the floor, until the calamity is over.
  since_crash: F64? = none,
}

// `age` is how long the calamity has been running, if it is.
pub fn Cake.at(age: F64?, strain: F64, film_time: F64) -> Cake {
  time = age else 0.0
  slide = ease(time / 1.3) - ease((time - mended_at) / 1.2)
  slip = slide + (1.0 - slide) * 0.3 * strain
  if time >= lands_at {
    carried = (time - mended_at) / 1.7
    return Cake {
      place: crash_site.mix(on_table, ease(carried)) + Point { y: 170.0 * hump(carried) },
      slip,
      ruin: ease((mended_at - time) / 0.9),
      since_crash: time - lands_at,
    }
  }

  wobble = 0.09 * max(strain, slide) * (1.0 + (film_time * 9.0).sin())
  fall = max(time - falls_at, 0.0) / (lands_at - falls_at)
  edge = on_table + to_edge * slip
  Cake {
    place: edge.mix(crash_site, fall).at_height(edge.y + (200.0 - edge.y) * fall * fall),
    tilt: wobble + 0.35 * ease((time - 1.2) / 0.8) + 0.7 * pi * fall,
    slip,
  }
}

pub fn Cake.corner_shift(self) -> Point { corner_drop * @slip }
