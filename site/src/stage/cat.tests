import /site/src/rules/cast { Prop }
import /site/src/rules/roll_call { ada, agnes, amos, bertie, clara, wren }
import ./continuity { fresh_film }
import ./feathers
import ./rehearsal

test "the cat crosses the floor and comes back, with the pups and their mother streaming behind" {
  var shoot = fresh_film()
  rehearsal.drop_at(edit shoot.party, ada, shoot.party.end_of(:prop(:cats_tail)))
  shoot.roll_until(party => party.cat.is_up)

  var furthest = -1000.0, steps_flying = 0
  while shoot.party.story.calamities.is_running(:cat) {
    party = copy shoot.party
    tail = party.cords[Int(Prop.cats_tail)]
    expect tail.knot().distance_to(party.cat.tail) < 0.001
    expect party.pups[ada].nose.distance_to(tail.tip()) < 20.0
    expect party.mother(:acorn).body.nose.distance_to(party.pups[amos].rump) < 45.0
    furthest = max(furthest, party.cat.paws.place.x)
    if party.pups[agnes].nose.y > 20.0 { steps_flying += 1 }
    shoot.roll(1)
  }

  expect furthest > 600.0 and steps_flying > 120
  expect shoot.party.cat.paws.place.distance_to(stool) < 0.001 and not shoot.party.cat.is_up
  shoot.roll(40)
  expect shoot.party.story.chains.stray_count() == 0
}

test "a pup that's kept in her way isn't trodden on, and doesn't keep her from her stool" {
  var shoot = fresh_film()
  place = Cat.at(each(2.0, 4.4, 7.0, 8.9)).paws.place.flat()
  rehearsal.drop_at(edit shoot.party, wren, place)
  feathers.offer_feather(edit shoot.party, wren, :moved(place))
  shoot.bring_about(:cat, [bertie, clara])
  shoot.roll(380)
  expect shoot.party.pups[wren].nose.distance_to(place) < 1.0
  expect shoot.party.cat.paws.place.distance_to(stool) < 0.001 and not shoot.party.cat.is_up
}

test "a dancer leaps as she goes by" {
  var shoot = fresh_film()
  shoot.bring_about(:cat, [bertie, clara])
  shoot.roll(40)
  var near_misses = 0
  while shoot.party.cat.is_up {
    for dancer in shoot.party.dancers {
      if (dancer.hip - shoot.party.cat.paws.place).flat().length() > 200.0 { continue }
      expect dancer.shoes.all(shoe => shoe.place.y > 250.0)
      near_misses += 1
    }

    shoot.roll(1)
  }

  expect near_misses > 0
}
