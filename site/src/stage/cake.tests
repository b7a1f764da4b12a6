import /site/src/rules/roll_call { bertie, flo, ned }
import ./continuity { fresh_film }
import ./feathers
import ./rehearsal

test "the cake falls clear of a pup that's kept as near as he can get, and is put back in time" {
  var shoot = fresh_film()
  nearest = crash_site.in_bounds()
  rehearsal.drop_at(edit shoot.party, ned, nearest)
  feathers.offer_feather(edit shoot.party, ned, :moved(nearest))
  shoot.bring_about(:cake, [flo, bertie])

  var steps_in_ruins = 0
  while shoot.party.story.calamities.is_running(:cake) {
    // The heap is drawn less than 150 deep on each side.
    cake = copy shoot.party.cake
    expect shoot.party.bodies().all(body => max(body.nose.z, body.rump.z) < cake.place.z - 150.0)
    if cake.ruin == 1.0 and cake.place.y == 0.0 { steps_in_ruins += 1 }
    shoot.roll(1)
  }

  expect steps_in_ruins > 80 and shoot.party.pups[ned].nose.distance_to(nearest) < 1.0
  expect shoot.party.cake == Cake {}
  shoot.roll(130)
  expect shoot.prompter.blames == ["Ten pups brought down the cake."]
}

test "wherever the dancers were, none is in front of the cake when it lands" {
  var shoot = fresh_film()
  shoot.party.advance(F64(each(0..8)) * 3.3)
  shoot.bring_about(:cake, [flo, bertie])
  shoot.roll_until(party => party.cake.since_crash is not none)

  // This is how far to the right the camera sees each, since it's 800 in front of the floor.
  heap = crash_site.x / (crash_site.z + 800.0)
  expect shoot.party.feet().all(shoe => (shoe.place.x - 175.0) / (shoe.place.z + 800.0) > heap)
}

test "the cloth creeps and the cake leans as the strain grows" {
  (slack, taut) = (Cake.at(none, 0.3, 0.0), Cake.at(none, 0.9, 0.0))
  expect 0.0 < slack.slip < taut.slip and 0.0 < slack.tilt < taut.tilt
}
