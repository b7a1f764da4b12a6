import /site/src/rules/roll_call { agnes, amos, archie, wren }
import ./feathers
import ./rehearsal { drop_at, drop_feather }
import ./strays

test "a pup passes over the end of a chain that dangles right above it" {
  var party = Party(1)
  drop_at(edit party, agnes, party.end_of(:prop(:white_balloon)))
  party.advance(1.0)
  while party.pups[amos].rump.y < 62.0 { party.advance(0.025) }
  drop_at(edit party, wren, party.pups[amos].rump.flat())
  expect tails_for(party, wren).all(tail => tail.lead != :prop(:white_balloon))
  party.advance(2.0)
  expect party.story.chains.grip(wren) != :nothing
  expect party.story.chains.line(:prop(:white_balloon)) == [agnes, archie, amos]
}

// While the feather is held, the picture rings the tail that's wanted.
test "the tail that's wanted is the one by the feather, before the pup has got there" {
  var party = Party(1)
  strays.sneeze(edit party, amos)
  feathers.offer_feather(edit party, amos, :moved(party.end_of(:prop(:cats_tail))))
  expect wanted_by(party, amos)?.lead == :prop(:cats_tail)
}

test "and it's Mother's, when the pup is being led back to her" {
  var party = Party(1)
  strays.sneeze(edit party, amos)
  feathers.offer_feather(edit party, amos, :moved(party.pups[archie].rump))
  expect wanted_by(party, amos)?.lead == :mother(:acorn)
}

test "in a still room, a lone pup takes the tail that it wanted, wherever and whenever it's let go" (
  across: i8,
  back: u8,
  steps_held: u8,
) {
  var party = Party(1)
  place = Point { x: F64(across) * 8.0, z: F64(back) * 4.0 }.in_bounds()
  strays.sneeze(edit party, amos)
  feathers.offer_feather(edit party, amos, :moved(place))
  for _ in 0..steps_held { strays.step(edit party, 0.025) }
  wanted = wanted_by(party, amos) else panic("there's always a tail")

  drop_feather(edit party, amos, place)
  for _ in 0..400 { strays.step(edit party, 0.025) }
  expect party.story.chains.lead_of(amos) == wanted.lead
}
