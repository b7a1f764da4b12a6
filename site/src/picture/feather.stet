// Draws the feather that leads a loose pup, and the tails that it could be led to.
import browser
import /site/src/rules/cast { Pup }
import /site/src/stage/party { Party }
import /site/src/stage/strays
import ./camera { dot, project }
import ./ink { Pen, disc, gray, outline, stroke, wash }

pub fn draw(pen: Pen, party: Party) {
  for lead, search in party.searches {
    feather = search.feather else continue
    pup = party.story.chains.line(lead).first() else continue
    if feather is not :riding(_) { draw_tails(pen, party, pup) }
    place = match feather {
      :resting(hand) | :moved(hand) => hand
      :riding(chosen) => party.end_of(chosen)
    }

    ink.placed(pen, project(place), 1.0, tilt: 0.15 * (party.time * 7.0).sin(), () => {
      ink.shape(
        pen,
        "M4-16C-8-50 20-88 56-98C60-84 56-74 42-68L52-64C46-46 38-42 26-40L34-34Q22-20 4-16Z",
        gray(100),
        edge: 2.5,
      )
      ink.lines(pen, "M0 0Q10-50 44-84", 2.5, gray(outline))
    })
  }
}

fn draw_tails(pen: Pen, party: Party, pup: Pup) {
  wanted = strays.wanted_by(party, pup)
  for tail in strays.tails_for(party, pup) {
    radius = if wanted == tail { 24.0 + 3.0 * (party.time * 9.0).sin() } else { 9.0 }
    disc(pen, project(tail.tip) - dot(0.0, 6.0), radius, wash(100, 0.3))
    stroke(pen, 5.5, gray(outline))
    stroke(pen, 2.5, gray(100))
  }
}
