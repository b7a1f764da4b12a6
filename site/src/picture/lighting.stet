// Lighting that shows where to look on a crowded floor.
import browser
import /site/src/rules/cast { all_pups }
import /site/src/rules/chains { Lead }
import /site/src/stage/fright
import /site/src/stage/party { Party }
import /site/src/stage/space { ease }
import ./camera { Dot, dot, frame_height, frame_width, project, scale_at }
import ./ink { Pen, wash }

// Each stray has a pool of light on the floor below it.
pub fn light_strays(pen: Pen, party: Party) {
  for pup in all_pups {
    if party.story.chains.is_home(pup) { continue }
    spot = party.pups[pup].middle().flat()
    scale = scale_at(spot.z)
    for size in [scale, scale * 1.3] {
      ink.oval(pen, project(spot), 42.0 * size, 17.0 * size, wash(100, 0.4))
    }
  }
}

// Dims everything but the chain that the card is about, unless there's a calamity to watch.
pub fn spotlight(pen: Pen, party: Party) {
  subject = match party.story.card {
    some(:count(tally)) =>
      dots_of(party, :mother(tally.family)) + [project(party.mother(tally.family).body.nose)]
    some(:news(sighting)) => dots_of(party, sighting.place.lead)
    some(:blame(_)) | some(:all_home) | none => return
  }

  var middle = dot(0.0, -25.0)
  for part in subject { middle += part / F64(subject.size) }
  radius = 70.0 + (subject.map(part => (part - middle).length()).max() else 0.0)
  beam = pen.create_radial_gradient(middle.x, middle.y, radius, middle.x, middle.y, radius + 70.0)
  beam.add_color_stop(0, wash(0, 0.0))
  calm = 1.0 - fright.alarm_at(party.story.calamities)
  beam.add_color_stop(1, wash(0, 0.32 * ease(party.director.dimness) * calm))
  pen.fill_style = beam
  pen.fill_rect(0, 0, frame_width, frame_height)
}

fn dots_of(party: Party, lead: Lead) -> List<Dot> {
  party.story.chains.line(lead).map(pup => project(party.pups[pup].middle()))
}
