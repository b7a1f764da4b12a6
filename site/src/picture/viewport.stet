// The part of the frame that fits on the screen. An upright phone shows a slice, which can be
// panned.
import ./camera { Dot, dot, frame_width }

const margin = 110.0

pub data Viewport { width: F64 = frame_width, middle: F64 = frame_width / 2.0 }

pub fn Viewport.corner(self) -> Dot { dot(@middle - @width / 2.0, 0.0) }
pub fn Viewport.is_narrow(self) -> Bool { @width < frame_width - 80.0 }

pub fn Viewport.resize(edit self, width: F64) {
  @width = min(width, frame_width)
  @pan(0.0)
}

pub fn Viewport.pan(edit self, distance: F64) {
  @middle = (@middle + distance).clamp(@width / 2.0, frame_width - @width / 2.0)
}

// Pans part of the way toward `x`, if that's near an edge or beyond it.
pub fn Viewport.follow(edit self, x: F64, seconds: F64) {
  reach = max(@width / 2.0 - margin, 0.0)
  beyond = x - x.clamp(@middle - reach, @middle + reach)
  @pan(beyond * min(seconds * 6.0, 1.0))
}

// Pans part of the way toward having `x` in the middle.
pub fn Viewport.aim_at(edit self, x: F64, seconds: F64) {
  @pan((x - @middle) * min(seconds * 6.0, 1.0))
}

test "a viewport never leaves the frame" {
  var viewport = Viewport {}
  viewport.resize(700.0)
  viewport.follow(900.0, 1.0)
  expect viewport.corner().x == 450.0
  viewport.follow(5000.0, 1.0)
  expect viewport.corner().x == 900.0
  viewport.resize(1601.0)
  expect viewport.corner().x == 0.0
}
