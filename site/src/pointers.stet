// Playing with the mouse or with fingers.
import extra/gestures
import ./hands
import ./keys
import ./panning
import ./picture/camera { Dot, dot, frame_height }
import ./picture/picking
import ./rules/cast { Pup }
import ./show
import ./stage/space { Point }

// A press that moves less than this is a click.
const click_slop = 30.0

// A pointer's spots are measured from the corner of the viewport, which may pan under it.
data Press { start: Dot, now: Dot }

// Where the mouse is, while it's over the picture.
var mouse: Dot? = none

// The pointers that went down on a pup, by their ids.
var on_pups = Map<Int, Press>()

// The pointers that went down on nobody, and so pan the view.
var on_scenery = gestures.Pointers()

// The pup that a press or a key would make sneeze.
pub fn next_to_sneeze() -> Pup? {
  if not @on_pups.is_empty() { return none }
  if @mouse is some(spot) and keys.chosen is none { pup_at(spot) } else { keys.chosen }
}

pub fn ids_on_pups() -> List<Int> { @on_pups.keys() }
pub fn is_any_on_scenery() -> Bool { @on_scenery.count() > 0 }

// Where a pointer that went down on a pup is now, in the frame.
pub fn position_of(id: Int) -> Dot { in_frame(@on_pups[id].now) }

fn spot_of(event: PointerEvent) -> Dot { dot(event.x, event.y) * (frame_height / event.height) }
fn in_frame(spot: Dot) -> Dot { spot + panning.viewport.corner() }
fn pup_at(spot: Dot) -> Pup? { picking.pup_at(show.party, in_frame(spot)) }
fn place_under(spot: Dot) -> Point { picking.feather_spot(show.party, in_frame(spot)) }

pub fn press(event: PointerEvent) {
  if event.button != 0 { return }
  spot = spot_of(event)
  let_go(event.id)
  panning.note_pointer_press()
  if pup_at(spot) is some(pup) {
    @on_pups[event.id] = Press { start: spot, now: spot }
    hands.press(:pointer(event.id), pup, place_under(spot))
  } else {
    @on_scenery.press(event)
  }
}

pub fn move(event: PointerEvent) {
  spot = spot_of(event)
  keys.put_away()
  if not event.touch { @mouse = spot }
  if @on_scenery.move(event) is some(motion) {
    panning.note_scenery_drag(motion.dx * frame_height / event.height)
  }

  if @on_pups.has(event.id) {
    @on_pups[event.id].now = spot
    bring_feather_to(event.id)
  }
}

pub fn bring_feather_to(id: Int) {
  Press { start, now } = @on_pups[id]
  hands.move(:pointer(id), place_under(now), is_far: (now - start).length() > click_slop)
}

pub fn release(event: PointerEvent) {
  @on_scenery.cancel(event)
  let_go(event.id)
}

pub fn leave() { @mouse = none }

pub fn forget_presses() {
  @on_pups = Map()
  @on_scenery = gestures.Pointers()
}

fn let_go(id: Int) {
  _ = @on_pups.swap_remove(id)
  hands.let_go(:pointer(id))
}
