// Playing from the keyboard.
import widgets/shortcuts { Command }
import ./rules/cast { Family, Pup, family_of, pup_count }
import ./show

pub type Action = next_pup | previous_pup | next_family | previous_family | sneeze | pause

pub const commands: List<Command<Action>> = [
  Command { id: :next_pup, label: "Next pup", keys: "right" },
  Command { id: :previous_pup, label: "Previous pup", keys: "left" },
  Command { id: :next_family, label: "Next family", keys: "up" },
  Command { id: :previous_family, label: "Previous family", keys: "down" },
  Command { id: :sneeze, label: "Sneeze", keys: "s" },
  Command { id: :pause, label: "Pause or play", keys: "p" },
]

pub var chosen: Pup? = none

var listener = shortcuts.Listener()

pub fn put_away() { @chosen = none }

pub fn press(event: KeyEvent) {
  action = @listener.press(event, commands) else return
  if event.repeat and action == :pause { return }
  match (action, @chosen) {
    (:pause, _) => show.toggle_pause()
    (_, none) => @chosen = 0
    (:sneeze, some(pup)) => show.sneeze(pup)
    (:next_pup, some(pup)) => @chosen = (pup + 1).floor_mod(pup_count)
    (:previous_pup, some(pup)) => @chosen = (pup - 1).floor_mod(pup_count)
    (:next_family, some(pup)) => @chosen = eldest_of_neighbor(pup, 1)
    (:previous_family, some(pup)) => @chosen = eldest_of_neighbor(pup, -1)
  }
}

fn eldest_of_neighbor(pup: Pup, step: Int) -> Pup {
  Family.all[(Int(family_of(pup)) + step).floor_mod(Family.all.size)].litter()[0]
}
