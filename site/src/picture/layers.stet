// Draws the party from back to front.
import browser
import /site/src/rules/cast { Family, Prop, Pup, all_pups, family_of }
import /site/src/stage/cat { stool }
import /site/src/stage/dancers { Guest }
import /site/src/stage/party { Party }
import /site/src/stage/props { Cord }
import ./blackout
import ./breakfast
import ./camera { Dot }
import ./cat_figure
import ./ink { Pen }
import ./legs
import ./lighting
import ./shrew { Face, Looks, Pose }
import ./trinkets

type Figure =
  | pup(Pup)
  | mother(Family)
  | leg(Guest, foot: Int)
  | skirt(Guest)
  | prop(Prop)
  | stool
  | cat

pub fn draw(pen: Pen, party: Party, ballroom: HTMLCanvasElement) {
  pen.draw_image(ballroom, 0, 0)
  breakfast.draw(pen, party.cake, party.story.calamities.age(:cake))
  trinkets.draw_tassel_cord(pen, party.cords[Int(Prop.tassel)], party.strain(:cake), party.time)
  for shoe in party.feet() { legs.draw_shadow(pen, shoe) }
  lighting.light_strays(pen, party)
  for body in party.bodies() { shrew.draw_shadow(pen, body) }
  for (_, figure) in figures(party).sorted_by(((depth, _)) => -depth) {
    draw_figure(pen, party, figure)
  }

  ink.fade(pen, 0.0, 260.0, 0.55)
  breakfast.draw_lens(pen, party.cake)
  lighting.spotlight(pen, party)
  blackout.draw(pen, party)
}

// Everything that stands on the floor, with its depth.
fn figures(party: Party) -> List<(F64, Figure)> {
  var found = List<(F64, Figure)>()
  for pup in all_pups { found.push((party.pups[pup].middle().z, :pup(pup))) }
  for mother in party.mothers { found.push((mother.body.middle().z, :mother(mother.family))) }
  for cord in party.cords { found.push((depth_of(cord), :prop(cord.prop))) }
  found.push((stool.z + 0.1, :stool))
  found.push((party.cat.paws.place.z, :cat))
  for dancer in party.dancers {
    for foot, shoe in dancer.shoes { found.push((shoe.place.z, :leg(dancer.guest, foot))) }

    // A skirt covers both of its legs.
    found.push((min(dancer.shoes[0].place.z, dancer.shoes[1].place.z) - 0.1, :skirt(dancer.guest)))
  }

  found
}

// A cord goes behind the pup that's holding it, but in front of what it's tied to.
fn depth_of(cord: Cord) -> F64 {
  is_underfoot = cord.prop == :silver_streamer
  if is_underfoot { cord.tip().z + 300.0 } else { min(cord.tip().z + 5.0, cord.knot().z) }
}

fn draw_figure(pen: Pen, party: Party, figure: Figure) {
  // A pup is drawn where it is, in its own family's hat.
  claim if succeeds and figure is :pup(_) { shrew.draw called }
  claim before shrew.draw(_, pose, looks) {
    if figure is :pup(pup) {
      party.pups.get(pup) is some(body)
        and identical(pose, Pose.of(body))
        and looks.family == family_of(pup)
    }
  }

  match figure {
    :prop(prop) => trinkets.draw(pen, party, prop)
    :stool => cat_figure.draw_stool(pen)
    :cat => {
      is_held = party.story.chains.line(:prop(:cats_tail)).size > 0
      cat_figure.draw(pen, party.cat, is_held, party.strain(:cat), party.time)
    }
    :leg(guest, foot) => {
      strain = if guest == :groom and foot == 0 { party.strain(:shoe) } else { 0.0 }
      legs.draw_leg(pen, party.dancers[Int(guest)], foot, strain)
    }
    :skirt(guest) => legs.draw_skirt(pen, party.dancers[Int(guest)], party.time)
    :pup(pup) => shrew.draw(pen, Pose.of(party.pups[pup]), looks_of_pup(party, pup))
    :mother(family) =>
      shrew.draw(pen, Pose.of(party.mother(family).body), looks_of_mother(party, family))
  }
}

fn looks_of_pup(party: Party, pup: Pup) -> Looks {
  face: Face = match party.story.chains.lead_of(pup) {
    :waltz(_) => :blissful
    :loose(_) => :startled
    :mother(family) if party.mother(family).mood == :cuddling => :blissful
    :mother(_) | :prop(_) => :calm
  }

  Looks { family: family_of(pup), face, partner: partner_of(party, pup) }
}

fn partner_of(party: Party, pup: Pup) -> Dot? {
  place = party.story.chains.place(pup)
  if place.lead is not :waltz(_) { return none }
  waltz = party.story.chains.line(place.lead)
  Pose.of(party.pups[waltz[(place.index + 1) % waltz.size]]).snout()
}

fn looks_of_mother(party: Party, family: Family) -> Looks {
  face: Face = match party.mother(family).mood {
    :oblivious | :cuddling => :blissful
    :puzzled | :counting | :tugging(_) => :startled
    :strolling | :fetching => :calm
  }

  Looks { family, is_mother: true, face }
}
