// Playing from the keyboard.
import widgets/shortcuts { Command }
import ./panning
import ./rules/cast { Family, Pup, family_of, pup_count }
import ./show
import ./stage/space { Point }

// How far one press of an arrow moves the feather.
const feather_step = 40.0

pub type Action = next_pup | previous_pup | next_family | previous_family | sneeze | pause

pub const commands: List<Command<Action>> = [
  Command { id: :next_pup, label: "Next pup", keys: "right" },
  Command { id: :previous_pup, label: "Previous pup", keys: "left" },
  Command { id: :next_family, label: "Next family", keys: "up" },
  Command { id: :previous_family, label: "Previous family", keys: "down" },
  Command { id: :sneeze, label: "Sneeze. Hold it down, and the arrows lead the pup.", keys: "s" },
  Command { id: :pause, label: "Pause or play", keys: "p" },
]

// The pup that's being led while S is down. `code` is that key's, whatever Shift does to it.
data Hold { pup: Pup, code: Text, place: Point, has_moved: Bool = false }

pub var chosen: Pup? = none

var listener = shortcuts.Listener()
var hold: Hold? = none

pub fn put_away() { choose(none) }
pub fn is_leading() -> Bool { @hold is not none }

pub fn dragged_to() -> Point? {
  if @hold is some(hold) and hold.has_moved { hold.place } else { none }
}

fn choose(pup: Pup?) {
  @chosen = pup
  panning.note_keys_moving_on()
}

pub fn press(event: KeyEvent) {
  action = @listener.press(event, commands) else return
  if event.repeat and action is :pause | :sneeze { return }
  if edit @hold is some(hold) and direction_of(action) is some(direction) {
    hold.place = (hold.place + direction * feather_step).in_bounds()
    hold.has_moved = true
    show.offer_feather(hold.pup, :moved(hold.place))
    return
  }

  match (action, @chosen) {
    (:pause, _) => show.toggle_pause()
    (_, none) => choose(0)
    (:sneeze, some(pup)) => sneeze_and_hold(pup, event.code)
    (:next_pup, some(pup)) => choose((pup + 1).floor_mod(pup_count))
    (:previous_pup, some(pup)) => choose((pup - 1).floor_mod(pup_count))
    (:next_family, some(pup)) => choose(eldest_of_neighbor(pup, 1))
    (:previous_family, some(pup)) => choose(eldest_of_neighbor(pup, -1))
  }
}

fn eldest_of_neighbor(pup: Pup, step: Int) -> Pup {
  Family.all[(Int(family_of(pup)) + step).floor_mod(Family.all.size)].litter()[0]
}

table direction_of(action: Action) -> Point? {
  :next_pup         => Point { x: 1.0 }
  :previous_pup     => Point { x: -1.0 }
  :next_family      => Point { z: 1.0 }
  :previous_family  => Point { z: -1.0 }
  :sneeze or :pause => none
}

fn sneeze_and_hold(pup: Pup, code: Str) {
  let_go()
  panning.note_keys_moving_on()
  show.sneeze(pup)
  place = show.party.pups[pup].nose.flat()
  show.offer_feather(pup, :resting(place))
  @hold = Hold { pup, code, place }
}

pub fn release(event: KeyEvent) {
  if @hold?.code == event.code { let_go() }
}

pub fn let_go() {
  Hold { pup, place, has_moved, .. } = @hold.take() else return
  show.let_go(pup)
  if has_moved { panning.note_keys_let_go(place) }
}
