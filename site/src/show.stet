// The state of the performance, and what the audience can do to it.
import ./rules/cast { Pup }
import ./rules/scenes { Scene }
import ./rules/wording { Words }
import ./stage/feathers { Hold }
import ./stage/party { Party }
import ./stage/strays

const opening_seconds = 6.0

const opening_title = Words {
  line: "Hold On to Mother",
  aside: "Click a link in any chain, and it sneezes apart.",
}

pub var party = Party(Random.below(1_000_000))
pub var is_paused = false
pub var is_program_open = false
pub var is_flickering = not Window.matches_media("(prefers-reduced-motion: reduce)")

var has_sneezed = false
var has_dragged = false

pub live stray_count = @party.story.chains.stray_count()

pub live card_words: Words? = match @party.story.card {
  some(card) => wording.of_card(card)
  none if @party.time < opening_seconds and @stray_count == 0 => opening_title
  none => none
}

// What to try next.
pub live prompt: Text = match Scene.all.first_where(
  scene => not @party.director.filmed.has(scene)
) {
  _ if not @has_sneezed => "Click a link in any chain."
  _ if not @has_dragged and @party.director.filmed.size < 3 =>
    "Now drag from a link, and lead the pup astray."
  some(scene) => scene.task
  none => "That’s every scene. The mothers would like a word."
}

pub fn advance(seconds: F64) {
  if not @is_paused and not @is_program_open { @party.advance(seconds) }
}

pub fn toggle_pause() { @is_paused = not @is_paused }
pub fn toggle_program() { @is_program_open = not @is_program_open }
pub fn toggle_flicker() { @is_flickering = not @is_flickering }

pub fn sneeze(pup: Pup) {
  @has_sneezed = true
  strays.sneeze(edit @party, pup)
}

pub fn offer_feather(pup: Pup, hold: Hold) { feathers.offer_feather(edit @party, pup, hold) }

pub fn let_go(pup: Pup) {
  if feathers.feather_of(@party, pup) is some(:held(:moved(_))) { @has_dragged = true }
  feathers.let_go(edit @party, pup)
}
