// The feathers that the audience has in hand. The mouse, each finger and the keyboard are all
// hands, which take up a feather, move it and let go of it in the same way.
import ./panning
import ./pointers
import ./rules/cast { Pup }
import ./show
import ./stage/feathers { Feather, Hold, feather_of }
import ./stage/space { Point }

pub type Hand = pointer(id: Int) | keyboard

data Grasp { pup: Pup, hold: Hold }

var grasps = Map<Hand, Grasp>()

// A hand is pressing only at the moment that it comes down on the pup.
type Gesture = pressing | resting | dragging

// A pup has one feather, however many hands are on it. This says whether a hand's own replaces it.
// S takes over even from a dragging pointer, which gets the feather back at the next frame.
table takes_over(hand: Hand, gesture: Gesture, feather: Feather?) -> Bool {
  _         | :dragging | _                      => true
  :keyboard | :pressing | _                      => true
  _         | _         | some(:held(:moved(_))) => false
  _         | :resting  | some(:riding(_))       => false
  _         | _         | _                      => true
}

pub fn hold_of(hand: Hand) -> Hold? { @grasps.get(hand)?.hold }
pub fn is_any_holding() -> Bool { not @grasps.is_empty() }

// Makes a pup sneeze, and takes up its feather, even one that's riding.
pub fn press(hand: Hand, pup: Pup, place: Point) {
  let_go(hand)
  show.sneeze(pup)
  offer(hand, :pressing, Grasp { pup, hold: :resting(place) })
}

// Once a hand has gone far enough to drag its feather, it's a drag until it's let go.
pub fn move(hand: Hand, place: Point, is_far: Bool) {
  Grasp { pup, hold } = @grasps.get(hand) else return
  if is_far or hold is :moved(_) {
    offer(hand, :dragging, Grasp { pup, hold: :moved(place) })
  } else {
    offer(hand, :resting, Grasp { pup, hold: :resting(place) })
  }
}

fn offer(hand: Hand, gesture: Gesture, grasp: Grasp) {
  @grasps[hand] = grasp
  if takes_over(hand, gesture, feather_of(show.party, grasp.pup)) {
    show.offer_feather(grasp.pup, grasp.hold)
  }
}

// The feather isn't placed afresh, since the view or a balloon may have moved since its big ring
// was drawn.
pub fn let_go(hand: Hand) {
  Grasp { pup, hold } = @grasps.swap_remove(hand) else return
  show.let_go(pup)
  panning.note_let_go(hand, hold)
}

// A button or a key that's let go in another window, page or app is never reported, and would keep
// a pup loose.
task let_go_on_leaving {
  loop {
    await Window.wait_for(["blur", "pagehide", "visibilitychange"])
    for hand in @grasps.keys() { let_go(hand) }
    pointers.forget_presses()
  }
}

// Nor is a key that's let go in the browser's menu. The page hears that the mouse was lost anyway.
pub fn let_go_for_menu() { let_go(:keyboard) }
