// Where the view looks, in a window that's too narrow for the whole frame. It's all decided here,
// and the pointers and the keys only report what they've done.
import ./hands { Hand }
import ./keys
import ./picture/camera { project }
import ./picture/picking
import ./picture/viewport { Viewport }
import ./pointers
import ./rules/calamities { Calamity }
import ./rules/cast { Pup }
import ./show
import ./stage/feathers { Hold }
import ./stage/pulling
import ./stage/space { Point }

// A calamity that the view is following, and the pup that was chosen when it started.
data Watch { calamity: Calamity, chosen: Pup? }

pub var viewport = Viewport {}

var watch: Watch? = none
var calamities_seen = List<Calamity>()

// Where the keys let go of a feather during this pause, until they move on.
var left_at: Point? = none

pub fn before_frame(seconds: F64) {
  look_out_for_calamities()

  // The first of these that there is gets the view.
  if @watch is some(watch) {
    @viewport.aim_at(project(pulling.site_of(show.party, watch.calamity)).x, seconds)
  } else if hands.hold_of(:keyboard) is some(:moved(place)) {
    @viewport.follow(project(place).x, seconds)
  } else if @left_at is some(place) {
    @viewport.follow(project(place).x, seconds)
  } else if keys.chosen is some(pup) {
    @viewport.follow(picking.head_of(show.party, pup).x, seconds)
  }

  // A pointer that drags a feather has the last word. The floor may have panned under it.
  for id in pointers.ids_on_pups() {
    pointers.bring_feather_to(id)
    if hands.hold_of(:pointer(id)) is some(:moved(_)) {
      @viewport.follow(pointers.position_of(id).x, seconds)
    }
  }
}

// The view watches the latest calamity until it's over, or the audience turns to something else.
fn look_out_for_calamities() {
  running = Calamity.all.filter(calamity => show.party.story.calamities.is_running(calamity))
  if running.first_where(calamity => not @calamities_seen.has(calamity)) is some(calamity) {
    @watch = Watch { calamity, chosen: keys.chosen }
  }

  @calamities_seen = running
  Watch { calamity, chosen } = @watch else return
  is_busy = hands.is_any_holding() or pointers.is_any_on_scenery()
  has_chosen_again = keys.chosen is not none and keys.chosen != chosen
  if is_busy or has_chosen_again or not running.has(calamity) { @watch = none }
}

// A press can be over before the next frame sees it.
pub fn note_pointer_press() { @watch = none }

pub fn note_scenery_drag(distance: F64) { @viewport.pan(-distance) }

pub fn note_let_go(hand: Hand, hold: Hold) {
  if hand == :keyboard and hold is :moved(place) and show.is_paused { @left_at = place }
}

// The chosen pup has been changed or dropped, or S has been pressed again.
pub fn note_keys_moving_on() { @left_at = none }

task look_back_on_play {
  run while not show.is_paused

  @left_at = none
}

pub fn resize(width: F64) { @viewport.resize(width) }
