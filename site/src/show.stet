// The state of the performance, and what the audience can do to it.
import ./picture/camera { Dot, dot, frame_height }
import ./picture/picking
import ./rules/cast { Pup }
import ./rules/wording { Words }
import ./stage/party { Party }
import ./stage/strays

const opening_seconds = 6.0

const opening_title = Words {
  line: "Hold On to Mother",
  aside: "Click a link in any chain, and it sneezes apart.",
}

pub var party = Party(Random.below(1_000_000))
pub var is_paused = false
pub var is_flickering = not Window.matches_media("(prefers-reduced-motion: reduce)")

// Where the pointer is in the frame, while it's over the picture.
pub var pointer: Dot? = none

pub live stray_count = @party.story.chains.stray_count()

pub live card_words: Words? = match @party.story.card {
  some(card) => wording.of_card(card)
  none if @party.time < opening_seconds and @stray_count == 0 => opening_title
  none => none
}

// The pup that a press would make sneeze.
pub fn chosen_pup() -> Pup? { picking.pup_at(@party, try @pointer) }

pub fn advance(seconds: F64) {
  if not @is_paused { @party.advance(seconds) }
}

pub fn toggle_pause() { @is_paused = not @is_paused }
pub fn toggle_flicker() { @is_flickering = not @is_flickering }

pub fn point(event: PointerEvent) {
  @pointer = dot(event.x, event.y) * (frame_height / event.height)
}

pub fn leave() { @pointer = none }

pub fn press(event: PointerEvent) {
  if event.button != 0 { return }
  point(event)
  if chosen_pup() is some(pup) { strays.sneeze(edit @party, pup) }
}
