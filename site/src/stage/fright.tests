import /site/src/rules/roll_call { ada, flo }
import ./continuity { fresh_film }
import ./dancers { Guest }

test "the dancers jump at any calamity, stop, and take up the dance again on the bar" {
  var shoot = fresh_film()
  shoot.roll(each(0, 20, 40))
  shoot.bring_about(each(Calamity.all), [ada, flo])
  edit party = shoot.party
  party.advance(0.35)
  expect party.feet().all(shoe => shoe.place.y > 60.0)
  party.advance(1.0)
  stopped_at = party.dance_clock.time
  party.advance(5.0)
  expect party.dance_clock.time == stopped_at

  party.advance(5.0)
  bars_missed = (party.time - party.dance_clock.time) / 1.2
  expect party.dance_clock.time > stopped_at and bars_missed.is_near(bars_missed.round(), 0.001)
  for guest in Guest.all {
    expect party.dancers[Int(guest)].hip == Dancer.at(guest, party.dance_clock.time).hip
  }
}
