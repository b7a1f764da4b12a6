// Works out what the pointer is on.
import /site/src/rules/cast { Pup, all_pups }
import /site/src/stage/party { Party }
import /site/src/stage/props { is_balloon }
import /site/src/stage/space { Point }
import ./camera { Dot, dot, floor_under, project }
import ./shrew { Pose }

const reach = 46.0

// A pup is picked by its head, so that the link at its nose is nearer to it than to the pup ahead.
pub fn head_of(party: Party, pup: Pup) -> Dot { Pose.of(party.pups[pup]).at(0.33, 0.35) }

pub fn pup_at(party: Party, pointer: Dot) -> Pup? {
  nearest = try all_pups.min_by(pup => (head_of(party, pup) - pointer).length())
  if (head_of(party, nearest) - pointer).length() <= reach { nearest } else { none }
}

// Where the feather goes. Someone who points at a balloon or the tassel means its tip, and not the
// floor beyond.
pub fn feather_spot(party: Party, pointer: Dot) -> Point {
  for cord in party.cords {
    is_on_it = (project(cord.knot() + Point { y: 105.0 }) - pointer).length() < 105.0
    if is_balloon(cord.prop) and is_on_it { return cord.tip().flat() }
    is_on_end = (project(cord.tip() + Point { y: 40.0 }) - pointer).length() < 48.0
    if cord.prop == :tassel and is_on_end { return cord.tip().flat() }
  }

  floor_under(pointer)
}

test "pointing at a balloon puts the feather at the end of its string" {
  opening = Party(1)
  expect feather_spot(opening, dot(290.0, 360.0)) == opening.end_of(:prop(:white_balloon)).flat()
  expect feather_spot(opening, dot(800.0, 900.0)) == Point {}
}

test "a link picks the pup that's holding on, and so does that pup's middle" {
  (opening, pup) = (Party(1), each(all_pups))
  body = opening.pups[pup]
  expect pup_at(opening, project(each(body.nose, body.middle()).at_height(15.0))) == pup
}

expect pup_at(Party(1), dot(800.0, 200.0)) is none
