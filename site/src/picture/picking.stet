// Works out what the pointer is on.
import /site/src/rules/cast { Pup, all_pups }
import /site/src/stage/party { Party }
import /site/src/stage/space { Point }
import ./camera { Dot, dot, project }

const reach = 46.0

// A pup is picked by its head, so that the link at its nose is nearer to it than to the pup ahead.
pub fn head_of(party: Party, pup: Pup) -> Dot {
  body = party.pups[pup]
  project(body.nose.mix(body.rump, 0.33) + Point { y: 15.0 })
}

pub fn pup_at(party: Party, pointer: Dot) -> Pup? {
  nearest = try all_pups.min_by(pup => (head_of(party, pup) - pointer).length())
  if (head_of(party, nearest) - pointer).length() <= reach { nearest } else { none }
}

test "a link picks the pup that's holding on, and so does that pup's middle" {
  (opening, pup) = (Party(1), each(all_pups))
  body = opening.pups[pup]
  expect pup_at(opening, project(each(body.nose, body.middle()).at_height(15.0))) == pup
}

expect pup_at(Party(1), dot(800.0, 200.0)) is none
