// What the audience's pointers and fingers are doing.
import ./picture/camera { Dot, dot, floor_under, frame_height }
import ./picture/picking
import ./rules/cast { Pup }
import ./show
import ./stage/strays { Feather }

// A press that moves less than this is a click.
const click_slop = 30.0

data Drag { pup: Pup, start: Dot, now: Dot, has_moved: Bool = false }

// Where the mouse is, while it's over the picture.
var mouse: Dot? = none

// The pups that are being led about, by the id of the pointer that's leading each.
var drags = Map<Int, Drag>()

// The pup that a press would make sneeze.
pub fn chosen_pup() -> Pup? {
  if not @drags.is_empty() { return none }
  picking.pup_at(show.party, try @mouse)
}

fn spot_of(event: PointerEvent) -> Dot { dot(event.x, event.y) * (frame_height / event.height) }

pub fn press(event: PointerEvent) {
  if event.button != 0 { return }
  spot = spot_of(event)
  pup = picking.pup_at(show.party, spot) else return
  let_go(event.id)
  show.sneeze(pup)
  @drags[event.id] = Drag { pup, start: spot, now: spot }
}

pub fn move(event: PointerEvent) {
  spot = spot_of(event)
  if not event.touch { @mouse = spot }
  if edit @drags.get(event.id) is some(drag) {
    drag.now = spot
    if (spot - drag.start).length() > click_slop { drag.has_moved = true }
  }
}

pub fn release(event: PointerEvent) { let_go(event.id) }
pub fn leave() { @mouse = none }

// Keeps each feather under its pointer. This runs before every frame.
pub fn hold_feathers() {
  for _, drag in @drags {
    show.offer_feather(drag.pup, Feather { place: floor_under(drag.now), is_held: true })
  }
}

fn let_go(id: Int) {
  drag = @drags.swap_remove(id) else return
  dropped = Feather { place: floor_under(drag.now), is_held: false }
  show.offer_feather(drag.pup, if drag.has_moved { dropped } else { none })
}

// A button that's let go in another window is never reported, and would keep a pup loose for good.
task let_go_on_leaving {
  loop {
    await Window.wait_for(["blur"])
    for id in @drags.keys() { let_go(id) }
  }
}
