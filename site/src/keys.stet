// Playing from the keyboard.
import widgets/shortcuts { Command }
import ./hands
import ./panning
import ./rules/cast { Family, Pup, family_of, pup_count }
import ./show
import ./stage/space { Point }

// How far one press of an arrow moves the feather.
const feather_step = 40.0

pub type Action = next_pup | previous_pup | next_family | previous_family | sneeze | pause

pub const commands: List<Command<Action>> = [
  Command { id: :next_pup, label: "Next pup", keys: "right" },
  Command { id: :previous_pup, label: "Previous pup", keys: "left" },
  Command { id: :next_family, label: "Next family", keys: "up" },
  Command { id: :previous_family, label: "Previous family", keys: "down" },
  Command { id: :sneeze, label: "Sneeze. Hold it down, and the arrows lead the pup.", keys: "s" },
  Command { id: :pause, label: "Pause or play", keys: "p" },
]

pub var chosen: Pup? = none

var listener = shortcuts.Listener()

// The key that last typed an S, by a name that Shift doesn't change.
var held_code = ""

pub fn put_away() { choose(none) }

fn choose(pup: Pup?) {
  @chosen = pup
  panning.note_keys_moving_on()
}

pub fn press(event: KeyEvent) {
  action = @listener.press(event, commands) else return
  if event.repeat and action is :pause | :sneeze { return }
  if hands.hold_of(:keyboard) is some(hold) and direction_of(action) is some(direction) {
    hands.move(:keyboard, (hold.place() + direction * feather_step).in_bounds(), is_far: true)
    return
  }

  match (action, @chosen) {
    (:pause, _) => show.toggle_pause()
    (_, none) => choose(0)
    (:sneeze, some(pup)) => sneeze_and_hold(pup, event.code)
    (:next_pup, some(pup)) => choose((pup + 1).floor_mod(pup_count))
    (:previous_pup, some(pup)) => choose((pup - 1).floor_mod(pup_count))
    (:next_family, some(pup)) => choose(eldest_of_neighbor(pup, 1))
    (:previous_family, some(pup)) => choose(eldest_of_neighbor(pup, -1))
  }
}

fn eldest_of_neighbor(pup: Pup, step: Int) -> Pup {
  Family.all[(Int(family_of(pup)) + step).floor_mod(Family.all.size)].litter()[0]
}

table direction_of(action: Action) -> Point? {
  :next_pup         => Point { x: 1.0 }
  :previous_pup     => Point { x: -1.0 }
  :next_family      => Point { z: 1.0 }
  :previous_family  => Point { z: -1.0 }
  :sneeze or :pause => none
}

fn sneeze_and_hold(pup: Pup, code: Str) {
  @held_code = code
  hands.press(:keyboard, pup, show.party.pups[pup].nose.flat())
  panning.note_keys_moving_on()
}

pub fn release(event: KeyEvent) {
  if event.code == @held_code { hands.let_go(:keyboard) }
}
