// Draws the two balloons, with the origin at the knot.
import browser
import /site/src/stage/fright { swell }
import /site/src/stage/party { Party }
import /site/src/stage/space { ease }
import ./ink { Pen, gray, lines, shape, wash }

const skin = "M0-8C-40-20-84-70-84-122C-84-232 84-232 84-122C84-70 40-20 0-8L10 4H-10Z"
const stripes = "M0-8C-84-70-84-190 0-204C-40-180-40-70 0-8C84-70 84-190 0-204C40-180 40-70 0-8Z"
const shadow = "M0-8C60-60 84-130 48-190C110-150 84-40 0-8Z"
const shine = "M-64-128Q-62-168-30-183"

pub fn draw_striped(pen: Pen) {
  shape(pen, skin, gray(96), edge: 3.5)
  shape(pen, stripes, gray(22))
  shape(pen, shadow, wash(0, 0.16))
  lines(pen, shine, 9.0, gray(100))
}

pub fn draw_white(pen: Pen, party: Party) {
  clearness = clearness_of_white(party)
  pen.global_alpha = 1.0 - 0.92 * clearness
  shape(pen, skin, gray(96), edge: 3.5)
  shape(pen, shadow, wash(0, 0.16))

  // Its rim and its shine stay, so that there's still something to point at.
  pen.global_alpha = 1.0
  if clearness > 0.0 { lines(pen, skin, 2.5, wash(100, 0.7 * clearness)) }
  lines(pen, shine, 9.0 - 5.0 * clearness, gray(100))
}

// The white balloon drifts in front of the cat and the fallen cake. It clears rather than moves
// aside, so that its string and its riders stay where they were. At 1, it's as clear as a bubble.
fn clearness_of_white(party: Party) -> F64 {
  stirring = ease(2.5 * party.strain(:cat))
  calamities = party.story.calamities
  max(stirring, max(swell(calamities, :cat, 0.5), swell(calamities, :cake, 0.5)))
}
