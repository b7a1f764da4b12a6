// The cat sleeps on a footstool, so she can always lie down again, whoever is underneath. When
// she's woken she leaps up, runs once round the floor, and jumps back on. Her four paws keep within
// one sole, and wait above a shrew as any shoe does.
import math { pi, tau }
import ./shoes { Shoe, spares }
import ./space { Point, ease, hump }

pub const stool = Point { x: -970.0, y: 90.0, z: 880.0 }

pub const bound_seconds = 0.4

const half_length = 200.0
const leap_seconds = 0.7

// This is as fast as the pups behind her can go.
const run_seconds = 7.4

// `paws` is under her middle, and `tail` is where her tail starts.
pub data Cat { paws: Shoe, tail: Point, is_up: Bool }

// She rises as far as it takes for her paws to clear everyone.
pub fn Cat.mind(edit self, shrews: [Point]) {
  claim every shrew in shrews { spares(@paws, shrew) }

  was_at = @paws.place.y
  @paws.mind(shrews)
  @tail.y += @paws.place.y - was_at
}

// `age` is how long ago she was woken, if that's still going on.
pub fn Cat.at(age: F64?) -> Cat {
  time = age else 0.0
  lap = tau * ((time - leap_seconds) / run_seconds).clamp(0.0, 1.0)
  out = 1.0 - lap.cos()
  rump = stool + Point { x: half_length + 690.0 * out, z: -125.0 * out - 280.0 * lap.sin() }
  facing = -1.0 + 2.0 * (ease(time / leap_seconds) - ease(lap - pi + 0.5))

  on_floor = ease(min(lap, tau - lap) / 0.7)
  bound = 70.0 * hump(time.floor_mod(bound_seconds) / bound_seconds)
  height = stool.y + (bound - stool.y) * on_floor + 110.0 * hump(time / leap_seconds)
  place = (rump + Point { x: half_length * facing }).at_height(height)
  standing = ease(time / 0.3) * ease((tau - lap) / 0.4)
  Cat {
    paws: Shoe { place, landing: place.flat() + Point { x: 150.0 * facing }, facing },
    tail: (rump + Point { x: 20.0 * facing }).at_height(height + 40.0 + 110.0 * standing),
    is_up: age is not none and lap < tau,
  }
}
