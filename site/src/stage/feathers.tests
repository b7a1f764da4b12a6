// A Shoot checks every step, and takes 40 to a second.
import /site/src/rules/calamities { Calamity }
import /site/src/rules/cast { Prop, Pup, all_pups }
import /site/src/rules/chains { Lead }
import /site/src/rules/roll_call {
  ada, agnes, alfie, amos, archie, basil, bea, bertie, bunty, cecil, clara, cora, fay, felix, fern,
  fitz, flo, freddie, ned, nell, norris,
}
import ./continuity { Shoot, fresh_film }
import ./rehearsal { click, drop_at, drop_feather }
import ./strays

test "a pup follows the feather past every tail, and takes the one where it's dropped" {
  var party = Party(1)
  strays.sneeze(edit party, amos)
  offer_feather(edit party, amos, :moved(Point { x: -700.0, z: 700.0 }))
  party.advance(12.0)
  expect party.story.chains.grip(amos) == :nothing
  drop_feather(edit party, amos, party.end_of(:prop(:cats_tail)))
  party.advance(1.0)
  expect party.story.chains.grip(amos) == :prop(:cats_tail)
}

test "the feather can lead a pup back to its own mother, which is a reunion too" {
  var party = Party(1)
  drop_at(edit party, amos, party.pups[archie].rump)
  drop_feather(edit party, amos, party.pups[archie].rump)
  party.advance(0.3)
  expect party.story.chains.grip(amos) == :pup(archie) and party.story.reunions.size == 1
}

test "Clara takes whichever prop she was sent to, whenever that was, and her followers come along" {
  set_time_limit(120s)
  var shoot = fresh_film()
  shoot.party.advance(each(0.0, 10.0, 20.0, 30.0))
  prop = each(Prop.all)
  shoot.send(clara, :prop(prop))
  shoot.roll_until_it_bites(clara)
  expect shoot.party.story.chains.line(:prop(prop)) == [clara, cecil, cora]
  expect feather_of(shoot.party, clara) is none
}

test "Ned passes nearer tails, and takes Bunty's rump although she has strolled on" {
  var shoot = fresh_film()
  was_at = shoot.party.pups[bunty].rump
  shoot.send(ned, :mother(:bobbin))
  var passed = Set<Lead>()
  while shoot.party.story.chains.grip(ned) == :nothing {
    nose = shoot.party.pups[ned].nose
    nearest = tails.tails_for(shoot.party, ned).min_by(tail => tail.tip.distance_to(nose))
    if nearest is some(tail) { passed.add(tail.lead) }
    shoot.roll(1)
  }

  expect shoot.party.story.chains.line(:mother(:bobbin))
    == [bertie, bea, basil, bunty, ned, nell, norris]
  expect passed.size > 3 and shoot.party.pups[bunty].rump.distance_to(was_at) > 100.0
}

test "if the chain has shrunk, he goes for its new end" {
  var shoot = fresh_film()
  shoot.send(ned, :mother(:bobbin))
  shoot.roll(40)
  lost = each(bunty, basil, bertie)
  shoot.send(lost, :prop(:cats_tail))
  shoot.roll_until_it_bites(ned)
  expect shoot.party.story.chains.grip(ned)
    == if lost == bertie { :mother(:bobbin) } else { :pup(lost - 1) }
}

test "two chains that are sent to the tassel together both join it, and bring down the cake" {
  var shoot = fresh_film()
  for pup in [flo, bertie] { shoot.send(pup, :prop(:tassel)) }
  for pup in [flo, bertie] { shoot.roll_until_it_bites(pup) }
  fennels: List<Pup> = [flo, felix, fern, freddie, fay, fitz]
  bobbins: List<Pup> = [bertie, bea, basil, bunty]
  line = shoot.party.story.chains.line(:prop(:tassel))
  expect line == fennels + bobbins or line == bobbins + fennels
  shoot.roll(540)
  expect shoot.prompter.blames == ["Ten pups brought down the cake."]
}

test "a pup that's sent somewhere else on the way goes there" {
  var shoot = fresh_film()
  shoot.send(flo, :prop(:cats_tail))
  shoot.roll(45)
  shoot.send(flo, :prop(:grooms_lace))
  shoot.roll_until_it_bites(flo)
  expect shoot.party.story.chains.grip(flo) == :prop(:grooms_lace)
}

test "a pup that's clicked on the way does just what one with no feather would" {
  var shoot = fresh_film()
  shoot.send(flo, :prop(:cats_tail))
  shoot.roll(40)
  nose = shoot.party.pups[flo].nose
  nearest = tails.tails_for(shoot.party, flo).min_by(tail => tail.tip.distance_to(nose))
  click(edit shoot.party, flo)
  expect feather_of(shoot.party, flo) is none
  shoot.roll_until_it_bites(flo)
  taken = shoot.party.story.chains.lead_of(flo)
  expect taken == nearest?.lead and taken != :prop(:cats_tail)
}

test "a plain click on Cecil sets no target, and he takes the tail that he lands nearest" {
  var shoot = fresh_film(seed: 3)
  strays.sneeze(edit shoot.party, cecil)
  offer_feather(edit shoot.party, cecil, :resting(shoot.party.pups[cecil].nose))
  shoot.roll(4)
  let_go(edit shoot.party, cecil)
  expect feather_of(shoot.party, cecil) is none
  shoot.roll_until_it_bites(cecil)
  expect shoot.party.story.chains.line(:prop(:tassel)) == [cecil, cora]
}

test "a click that lasts a few frames doesn't send a pup back to the tail that it let go of" {
  var party = Party(1)
  drop_at(edit party, amos, party.pups[archie].rump)
  offer_feather(edit party, amos, :resting(party.pups[archie].rump))
  party.advance(0.1)
  let_go(edit party, amos)
  party.advance(2.0)
  expect party.story.chains.grip(amos) != :nothing and not party.story.chains.is_home(amos)
}

test "a pup that's sent to its own end waltzes, unless it's first left with too few" {
  var shoot = fresh_film()
  strays.sneeze(edit shoot.party, clara)
  shoot.send(clara, shoot.party.story.chains.lead_of(clara))
  is_cut_short = each(false, true)
  if is_cut_short { strays.sneeze(edit shoot.party, cora) }
  expect (feather_of(shoot.party, clara) is none) == is_cut_short
  shoot.roll_until_it_bites(clara)
  expect (shoot.party.story.chains.lead_of(clara) is :waltz(_)) != is_cut_short
}

test "if the target closes into a waltz, the feather goes, and the pup takes another tail" {
  var shoot = fresh_film()
  strays.sneeze(edit shoot.party, bertie)
  bobbins = shoot.party.story.chains.lead_of(bertie)
  for pup in [bertie, ned] { shoot.send(pup, bobbins) }
  shoot.roll_until_it_bites(bertie)
  expect feather_of(shoot.party, ned) is none
  shoot.roll_until_it_bites(ned)
  expect shoot.party.story.chains.line(shoot.party.story.chains.lead_of(bertie))
    == [bertie, bea, basil, bunty]
}

test "if the target is loose and takes hold of another, the feather stays on its end" {
  var shoot = fresh_film()
  shoot.send(bertie, :prop(:white_streamer))
  shoot.send(ned, shoot.party.story.chains.lead_of(bertie))
  shoot.roll_until_it_bites(bertie)
  expect feather_of(shoot.party, ned) == :riding(:prop(:white_streamer))
  shoot.roll_until_it_bites(ned)
  expect shoot.party.story.chains.line(:prop(:white_streamer))
    == [bertie, bea, basil, bunty, ned, nell, norris]
}

test "two chains that are sent after each other join up, and waltz if there are three pups" {
  var shoot = fresh_film()
  pair = [each(bertie, basil, bunty), each(flo, fitz, ned)]
  for pup in pair { strays.sneeze(edit shoot.party, pup) }
  chains = pair.map(pup => shoot.party.story.chains.lead_of(pup))
  size = chains.sum(chain => shoot.party.story.chains.line(chain).size)
  for index, pup in pair { shoot.send(pup, chains[1 - index]) }
  for pup in pair { shoot.roll_until_it_bites(pup) }
  joined = shoot.party.story.chains.lead_of(pair[0])
  expect shoot.party.story.chains.lead_of(pair[1]) == joined
    and (joined is :waltz(_)) == (size >= 3)
}

// Otherwise their mother could wait beside the loose one for ever, and never haul the balloon down.
test "a balloon waits for a pup that's on its way, and then takes both up" {
  var shoot = fresh_film()
  balloon = Lead.prop(each(Prop.white_balloon, :striped_balloon))
  (early, late) = (norris, nell)
  shoot.send(early, balloon)
  strays.sneeze(edit shoot.party, late)
  offer_feather(edit shoot.party, late, :moved(Point { x: 1400.0, z: 1400.0 }))
  shoot.roll_until_it_bites(early)
  shoot.roll_until(party => party.end_of(balloon).y >= 50.0)
  shoot.send(late, balloon)
  shoot.roll_until_it_bites(late)
  expect shoot.party.story.chains.line(balloon) == [norris, nell]
  shoot.roll(100)
  expect shoot.party.pups[late].rump.y > 60.0
}

test "if a sneeze leaves the target's end high in the air, the pup waits on the floor below it" {
  var shoot = fresh_film()
  balloon = Lead.prop(:white_balloon)
  for pup in [flo, bertie] { shoot.send(pup, balloon) }
  for pup in [flo, bertie] { shoot.roll_until_it_bites(pup) }
  shoot.roll(160)
  shoot.send(clara, balloon)

  // She has landed by now.
  shoot.roll(30)
  line = copy shoot.party.story.chains.line(balloon)
  shoot.send(line[1], :prop(:cats_tail))

  expect shoot.party.end_of(balloon).y > 100.0
  while shoot.party.end_of(balloon).y > 65.0 {
    shoot.roll(1)
    expect shoot.party.pups[clara].nose.y == 0.0
  }

  expect shoot.party.pups[clara].nose.distance_to(shoot.party.end_of(balloon).flat()) < 1.0
  shoot.roll_until_it_bites(clara)
  expect shoot.party.story.chains.line(balloon) == [line[0], clara, cecil, cora]
}

// A pup that's pressed, the prop or the pup whose chain its feather is let go on, and the steps
// until the next. The pups are few, so that their errands cross.
type Errands = List<(Few, Aim, Steps)> where it.size <= 12
type Aim = prop(Prop) | pup(Few) | click
type Few = Int where 0 <= it < 12
type Steps = Int where 0 <= it <= 40

fn expect_every_feather_to_go(edit shoot: Shoot) {
  shoot.roll_until(seconds: 15.0, party => party.searches.is_empty())
}

fn run(edit shoot: Shoot, errands: Errands) {
  for (pup, aim, steps) in errands {
    strays.sneeze(edit shoot.party, pup)
    place = match aim {
      :prop(prop) => shoot.party.end_of(:prop(prop))
      :pup(other) => shoot.party.pups[shoot.party.story.chains.last_sibling(other)].rump
      :click => shoot.party.pups[pup].nose
    }

    hold: Hold = if aim == :click { :resting(place) } else { :moved(place.flat()) }
    offer_feather(edit shoot.party, pup, hold)
    let_go(edit shoot.party, pup)
    shoot.roll(steps)
  }
}

test "however their errands cross, no feather misleads, and every pup soon bites" (
  seed: u8,
  errands: Errands,
) {
  set_time_limit(5m)
  var shoot = fresh_film(seed: seed)
  run(edit shoot, errands)
  expect_every_feather_to_go(edit shoot)
}

test "a lone pup that's bitten by its lone target loses its feather, whoever joins next" {
  var shoot = fresh_film(seed: 2)
  run(edit shoot, [(alfie, :click, 1), (agnes, :click, 0), (ada, :click, 0)])
  run(edit shoot, [(agnes, :pup(ada), 0), (ada, :pup(ada), 0), (alfie, :pup(ada), 0)])
  shoot.roll_until_it_bites(alfie)
  expect shoot.party.story.chains.line(shoot.party.story.chains.lead_of(ada))
    == [ada, alfie, agnes, archie, amos]
  expect feather_of(shoot.party, ada) is none
}

test "all forty-eight can be on their way to one prop at once, and all take it" {
  set_time_limit(120s)
  var shoot = fresh_film()
  chain = Lead.prop(each(Prop.all))
  for pup in all_pups { shoot.send(pup, chain) }
  expect_every_feather_to_go(edit shoot)
  expect shoot.party.story.chains.line(chain).size == 48
}

test "or each after the next, in one great circle" {
  var shoot = fresh_film()
  for pup in all_pups { strays.sneeze(edit shoot.party, pup) }
  stride = each(1, 7, 47)
  for pup in all_pups {
    shoot.send(pup, shoot.party.story.chains.lead_of((pup + stride) % 48))
  }

  expect_every_feather_to_go(edit shoot)
  expect all_pups.all(pup => shoot.party.story.chains.grip(pup) == :pup((pup + stride) % 48))
}

test "a pup catches its chain even if a calamity is carrying that off" {
  set_time_limit(120s)
  var shoot = fresh_film()
  calamity = each(Calamity.all)
  shoot.bring_about(calamity, [flo, bertie])
  shoot.roll(each(0, 60, 140))
  shoot.roll_until(party => party.end_of(:prop(calamity.prop)).y < 60.0)
  shoot.send(ned, :prop(calamity.prop))
  expect_every_feather_to_go(edit shoot)
  expect shoot.party.story.chains.lead_of(ned) == :prop(calamity.prop)
}
