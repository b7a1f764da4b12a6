// Draws the feather that leads a loose pup, and the tails that it could be led to.
import browser
import /site/src/rules/cast { Pup }
import /site/src/rules/chains { Lead }
import /site/src/stage/feathers
import /site/src/stage/party { Party }
import /site/src/stage/space { Point }
import /site/src/stage/tails
import ./camera { dot, project }
import ./ink { Pen, disc, gray, outline, stroke, wash }

pub fn draw_held(pen: Pen, party: Party) {
  for lead, search in party.searches {
    place = search.feather?.held_at() else continue
    pup = party.story.chains.line(lead).first() else continue
    draw_tails(pen, party, pup)
    draw_feather(pen, place, 0.0, party.time)
  }
}

// Feathers that share a tail fan out.
pub fn draw_riding(pen: Pen, party: Party) {
  var drawn = List<Lead>()
  for chain in feathers.targets(party) {
    lean = -0.6 * F64(drawn.count(other => other == chain) % 4)
    draw_feather(pen, party.end_of(chain), lean, party.time)
    drawn.push(chain)
  }
}

fn draw_feather(pen: Pen, place: Point, lean: F64, time: F64) {
  ink.placed(pen, project(place), 1.0, tilt: lean + 0.15 * (time * 7.0).sin(), () => {
    ink.shape(
      pen,
      "M4-16C-8-50 20-88 56-98C60-84 56-74 42-68L52-64C46-46 38-42 26-40L34-34Q22-20 4-16Z",
      gray(100),
      edge: 2.5,
    )
    ink.lines(pen, "M0 0Q10-50 44-84", 2.5, gray(outline))
  })
}

fn draw_tails(pen: Pen, party: Party, pup: Pup) {
  ringed = feathers.ringed_by(party, pup)
  for tail in tails.tails_for(party, pup) {
    radius = if ringed == tail { 24.0 + 3.0 * (party.time * 9.0).sin() } else { 9.0 }
    disc(pen, project(tail.tip) - dot(0.0, 6.0), radius, wash(100, 0.3))
    stroke(pen, 5.5, gray(outline))
    stroke(pen, 2.5, gray(100))
  }
}
