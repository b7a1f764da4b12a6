// What the audience's pointers and fingers are doing.
import extra/gestures
import ./keys
import ./panning
import ./picture/camera { Dot, dot, frame_height }
import ./picture/picking
import ./rules/cast { Pup }
import ./show
import ./stage/feathers

// A press that moves less than this is a click.
const click_slop = 30.0

// A pointer's spots are measured from the corner of the viewport, which may pan under it.
pub data Drag { pup: Pup, start: Dot, now: Dot, has_moved: Bool = false }

// Where the mouse is, while it's over the picture.
var mouse: Dot? = none

// The pups that are being led about, by the id of the pointer that's leading each.
pub var drags = Map<Int, Drag>()

// The pointers that went down on nobody, and so pan the camera.
var panners = gestures.Pointers()

// The pup that a press or a key would make sneeze.
pub fn next_to_sneeze() -> Pup? {
  if not @drags.is_empty() { return none }
  if @mouse is some(spot) and keys.chosen is none { pup_at(spot) } else { keys.chosen }
}

pub fn is_on_scenery() -> Bool { @panners.count() > 0 }

fn pup_at(spot: Dot) -> Pup? { picking.pup_at(show.party, spot + panning.viewport.corner()) }

pub fn hold_feather(drag: Drag) {
  // A press that's still a click gives way to another hand that has dragged the same pup.
  is_led = feathers.feather_of(show.party, drag.pup) is some(:moved(_) | :riding(_))
  if is_led and not drag.has_moved { return }
  place = picking.feather_spot(show.party, drag.now + panning.viewport.corner())
  show.offer_feather(drag.pup, if drag.has_moved { :moved(place) } else { :resting(place) })
}

fn spot_of(event: PointerEvent) -> Dot { dot(event.x, event.y) * (frame_height / event.height) }

pub fn press(event: PointerEvent) {
  if event.button != 0 { return }
  spot = spot_of(event)
  let_go(event.id)
  panning.note_pointer_press()
  pup = pup_at(spot) else {
    @panners.press(event)
    return
  }

  show.sneeze(pup)
  show.take_target_back(pup)
  @drags[event.id] = Drag { pup, start: spot, now: spot }
  hold_feather(@drags[event.id])
}

pub fn move(event: PointerEvent) {
  spot = spot_of(event)
  keys.put_away()
  if not event.touch { @mouse = spot }
  if @panners.move(event) is some(motion) {
    panning.note_scenery_drag(motion.dx * frame_height / event.height)
  }

  if edit @drags.get(event.id) is some(drag) {
    drag.now = spot
    if (spot - drag.start).length() > click_slop { drag.has_moved = true }
    hold_feather(drag)
  }
}

pub fn release(event: PointerEvent) {
  @panners.cancel(event)
  let_go(event.id)
}

pub fn leave() { @mouse = none }

// The feather isn't placed afresh, since the view or a balloon may have moved since its ring was
// drawn.
fn let_go(id: Int) {
  drag = @drags.swap_remove(id) else return
  show.let_go(drag.pup)
}

// A button or a key that's let go in another window, page or app is never reported, and would keep
// a pup loose.
task let_go_on_leaving {
  loop {
    await Window.wait_for(["blur", "pagehide", "visibilitychange"])
    for id in @drags.keys() { let_go(id) }
    @panners = gestures.Pointers()
    keys.let_go()
  }
}
