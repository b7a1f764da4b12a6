// The state of the performance, and what the audience can do to it.
import ./rules/cast { Pup }
import ./rules/wording { Words }
import ./stage/party { Party }
import ./stage/strays { Feather }

const opening_seconds = 6.0

const opening_title = Words {
  line: "Hold On to Mother",
  aside: "Click a link in any chain, and it sneezes apart.",
}

pub var party = Party(Random.below(1_000_000))
pub var is_paused = false
pub var is_flickering = not Window.matches_media("(prefers-reduced-motion: reduce)")

pub live stray_count = @party.story.chains.stray_count()

pub live card_words: Words? = match @party.story.card {
  some(card) => wording.of_card(card)
  none if @party.time < opening_seconds and @stray_count == 0 => opening_title
  none => none
}

pub fn advance(seconds: F64) {
  if not @is_paused { @party.advance(seconds) }
}

pub fn toggle_pause() { @is_paused = not @is_paused }
pub fn toggle_flicker() { @is_flickering = not @is_flickering }

pub fn sneeze(pup: Pup) { strays.sneeze(edit @party, pup) }

pub fn offer_feather(pup: Pup, feather: Feather?) {
  strays.offer_feather(edit @party, pup, feather)
}
