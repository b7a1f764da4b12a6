// Draws the party from back to front.
import browser
import /site/src/rules/cast { Family, Pup, all_pups, family_of }
import /site/src/stage/party { Party }
import ./camera { frame_height, frame_width }
import ./ink { Pen }
import ./shrew { Looks, Pose }

type Figure = pup(Pup) | mother(Family)

pub fn draw(pen: Pen, party: Party) {
  pen.fill_style = ink.gray(75)
  pen.fill_rect(0, 0, frame_width, frame_height)
  for body in party.bodies() { shrew.draw_shadow(pen, body) }
  for (_, figure) in figures(party).sorted_by(((depth, _)) => -depth) {
    draw_figure(pen, party, figure)
  }
}

// Everything that stands on the floor, with its depth.
fn figures(party: Party) -> List<(F64, Figure)> {
  var found = List<(F64, Figure)>()
  for pup in all_pups { found.push((party.pups[pup].middle().z, :pup(pup))) }
  for mother in party.mothers { found.push((mother.body.middle().z, :mother(mother.family))) }
  found
}

fn draw_figure(pen: Pen, party: Party, figure: Figure) {
  match figure {
    :pup(pup) => shrew.draw(pen, Pose.of(party.pups[pup]), Looks { family: family_of(pup) })
    :mother(family) =>
      shrew.draw(pen, Pose.of(party.mothers[Int(family)].body), Looks { family, is_mother: true })
  }
}
