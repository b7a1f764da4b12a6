// Watches the film a step at a time, for anything that the audience couldn't believe. The limits
// are written out here, and not taken from the code. A pup is 43 long, and scampers 16 in a step.
import /site/src/rules/calamities { Calamity }
import /site/src/rules/cast { Family, Prop, Pup, all_pups, family_of }
import /site/src/rules/chains { Lead }
import /site/src/rules/roll_call { ada, agnes, alfie, amos }
import ./dancers { Guest }
import ./feathers { feather_of }
import ./party { Party }
import ./prompter { Prompter }
import ./rehearsal { click, drop_at, drop_feather, expect_everyone_safe }
import ./space
import ./strays

const step_seconds = 0.025

pub data Shoot {
  party: Party,
  // How long each pup has been well away from what it's holding.
  seconds_apart: List<F64> = List.filled(48, 0.0),
  rescue_count: Int = 0,
  prompter: Prompter = Prompter {},
}

pub fn fresh_film(seed: Int = 1) -> Shoot { Shoot { party: Party(seed) } }

pub fn Shoot.roll(edit self, steps: Int) {
  for _ in 0..steps {
    before = copy @party
    @party.advance(step_seconds)
    expect_everyone_safe(@party)
    for pup in all_pups { @watch_pup(before, pup) }
    for pup in all_pups { @watch_feather(before, pup) }
    for family in Family.all { @watch_mother(before, family) }
    @watch_laces()
    @prompter.follow(before, @party)
  }
}

// The test fails if that takes as long as `seconds`.
pub fn Shoot.roll_until(edit self, seconds: F64 = 120.0, is_done: fn(Party) -> Bool) {
  deadline = @party.time + seconds
  while not is_done(@party) {
    @roll(1)
    expect @party.time < deadline
  }
}

pub fn Shoot.roll_until_it_bites(edit self, pup: Pup) {
  @roll_until(seconds: 6.0, party => party.story.chains.grip(pup) != :nothing)
}

// Presses a pup, and lets go of its feather on a chain's end before any time has passed.
pub fn Shoot.send(edit self, pup: Pup, chain: Lead) {
  strays.sneeze(edit @party, pup)
  drop_feather(edit @party, pup, @party.end_of(chain).flat())
  expect feather_of(@party, pup) == :riding(chain)
}

// Puts these pups and their followers on a calamity's prop, and rolls until it starts.
pub fn Shoot.bring_about(edit self, calamity: Calamity, pups: [Pup]) {
  for pup in pups {
    drop_at(edit @party, pup, @party.end_of(:prop(calamity.prop)).flat())
    @party.story.clamp(pup, :prop(calamity.prop))
  }

  @roll(40)
  expect @party.story.calamities.is_running(calamity)
}

fn Shoot.watch_laces(self) {
  for (lace, guest) in [(Prop.grooms_lace, Guest.groom), (:uncles_lace, :uncle)] {
    eyelet = @party.dancers[Int(guest)].shoes[0].place + space.Point { y: 112.0, z: -8.0 }
    expect @party.cords[Int(lace)].knot().distance_to(eyelet) < 0.001
  }
}

fn Shoot.watch_pup(edit self, before: Party, pup: Pup) {
  (had, has) = (before.story.chains.grip(pup), @party.story.chains.grip(pup))
  nose = @party.pups[pup].nose
  expect nose.distance_to(before.pups[pup].nose) < 16.1

  held = match has {
    :mother(family) => @party.mother(family).body.rump
    :prop(prop) => @party.cords[Int(prop)].tip()
    :pup(ahead) => @party.pups[ahead].rump
    :nothing => nose
  }

  is_waltzing = @party.story.chains.lead_of(pup) is :waltz(_)
  if had == :nothing and has != :nothing and not is_waltzing {
    expect nose.distance_to(held) < 43.0 and held.y < 76.0
  }

  // A waltzer holds the tip of a tail, and not the rump.
  is_apart = has == had and nose.distance_to(held) > if is_waltzing { 86.0 } else { 43.0 }
  @seconds_apart[pup] = if is_apart { @seconds_apart[pup] + step_seconds } else { 0.0 }
  expect @seconds_apart[pup] < 4.0
}

// A riding feather stays with its chain for as long as that can be joined, and its pup takes no
// other. Several pups can bite in one step, so a loose chain is known by its leader.
fn Shoot.watch_feather(self, before: Party, pup: Pup) {
  feather = feather_of(@party, pup)
  some(:riding(target)) = feather_of(before, pup) else {
    expect feather is not some(:riding(_))
    return
  }

  chains = @party.story.chains
  chain = if target is :loose(_) {
    chains.lead_of(before.story.chains.line(target)[0])
  } else {
    target
  }

  is_own = chain == chains.lead_of(pup)

  // Two lone pups are too few for a waltz, even if more join them later in the same step.
  was_pair = before.story.chains.line(before.story.chains.lead_of(pup)) == [pup]
    and before.story.chains.line(target) is [other]
    and chains.grip(other) == :pup(pup)
  if was_pair and feather is none { return }

  if chain is :waltz(_) or (is_own and chains.line(chain).size < 3) {
    expect feather is none
  } else if chains.grip(pup) == :nothing {
    expect feather == :riding(chain)
  } else {
    expect is_own
  }
}

fn Shoot.watch_mother(edit self, before: Party, family: Family) {
  (was, now) = (before.mother(family), @party.mother(family))
  chains = before.story.chains
  astray = all_pups.filter(pup => family_of(pup) == family and not chains.is_home(pup))
  if now.mood is :tugging(_) and was.mood != now.mood {
    expect astray.any(pup => (before.pups[pup].rump - was.body.nose).flat().length() < 45.0)
  }

  // A loose pup can run home by itself, but any other has to be towed.
  towed =
    astray.filter(pup => @party.story.chains.is_home(pup) and chains.lead_of(pup) is not :loose(_))
  first = towed.min_by(pup => chains.place(pup).index) else return
  expect was.mood == :tugging(first) and was.mood_age > 1.0
  expect towed.any(pup => before.pups[pup].rump.distance_to(now.body.nose) < 45.0)
  expect before.pups[first].nose.y < 43.0
  @rescue_count += 1
}

test "a mother walks up to her pups before she tows them, whatever they're holding" {
  var shoot = fresh_film()
  prop = each(Prop.all)
  drop_at(edit shoot.party, agnes, shoot.party.end_of(:prop(prop)).flat())

  // These three and their mother pull off the groom's shoe, and she has to wait for that.
  shoot.roll(if prop == :grooms_lace { 1000 } else { 600 })
  expect shoot.rescue_count == 1 and shoot.party.story.chains.stray_count() == 0
}

test "a balloon is hauled down before its riders let go" {
  var shoot = fresh_film()
  rider = each(ada, amos)
  drop_at(
    edit shoot.party,
    rider,
    shoot.party.end_of(:prop(each(Prop.white_balloon, :striped_balloon))),
  )
  shoot.roll(200)
  expect shoot.party.pups[rider].nose.y > 150.0
  shoot.roll(600)
  expect shoot.rescue_count == 1 and shoot.party.pups[rider].nose.y < 1.0
}

test "if the pup that a mother is tugging is sneezed away, she has to take hold of the rest" {
  var shoot = fresh_film()
  drop_at(edit shoot.party, ada, shoot.party.end_of(:prop(:tassel)))
  shoot.roll_until(party => party.mother(:acorn).mood is :tugging(_))
  shoot.roll(each(1, 30, 54))
  strays.sneeze(edit shoot.party, alfie)
  shoot.roll(80)
  expect shoot.party.story.chains.is_home(ada)
}

test "two mothers who have each other's pups both get them back" {
  var shoot = fresh_film()
  (acorn, bobbin) = (each(Family.acorn.litter()), each(Family.bobbin.litter()))
  for pup in [acorn, bobbin] { strays.sneeze(edit shoot.party, pup) }
  shoot.party.story.clamp(acorn, :mother(:bobbin))
  shoot.party.story.clamp(bobbin, :mother(:acorn))
  shoot.roll(40)

  // They'd set off one card apart, but it's hardest when each is chasing the other.
  for family in [Family.acorn, :bobbin] { shoot.party.mother(family).feel(:fetching) }
  shoot.roll(400)
  expect shoot.rescue_count == 2
}

// A sneeze, the prop that the pup is led to, and the steps until the next.
type Pranks = List<(Pup, Prop?, u8)> where it.size <= 10

test "nothing unbelievable happens after any sneezes and drags" (seed: u8, pranks: Pranks) {
  set_time_limit(5m)
  var shoot = fresh_film(seed: seed)
  for (pup, lure, steps) in pranks {
    if lure is some(prop) {
      strays.sneeze(edit shoot.party, pup)
      drop_feather(edit shoot.party, pup, shoot.party.end_of(:prop(prop)).flat())
    } else {
      click(edit shoot.party, pup)
    }

    shoot.roll(steps)
  }

  shoot.roll(800)
}

test "nor when one long chain has brothers and sisters at both ends" {
  set_time_limit(120s)
  var shoot = fresh_film(seed: 3)
  for pup in all_pups { strays.sneeze(edit shoot.party, pup) }
  own_end = shoot.party.story.chains.lead_of(agnes)
  for pup in all_pups[agnes + 1..] + all_pups[..agnes] { shoot.party.story.clamp(pup, own_end) }
  shoot.party.story.clamp(agnes, each(own_end, :mother(:winkle), :prop(:striped_balloon)))
  shoot.roll(2400)
  expect shoot.party.story.chains.stray_count() == 0
}
