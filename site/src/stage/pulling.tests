// Calamities from start to finish. A Shoot checks every step, and takes 40 to a second.
import /site/src/rules/cast { Pup, family_of }
import /site/src/rules/roll_call {
  ada, alfie, amos, archie, bertie, cecil, clara, cora, digby, fitz, flo, gertie, giles, gus,
  horace, monty, nell,
}
import ./cake { Cake }
import ./continuity { Shoot, fresh_film }
import ./feathers
import ./rehearsal
import ./space { Point }
import ./strays

// Sends these pups to a prop together, and rolls until they all have hold.
fn attach(edit shoot: Shoot, pups: [Pup], prop: Prop) {
  for pup in pups { shoot.send(pup, :prop(prop)) }
  for pup in pups { shoot.roll_until_it_bites(pup) }
  expect pups.all(pup => shoot.party.story.chains.lead_of(pup) == :prop(prop))
}

fn is_tugging(party: Party, family: Family) -> Bool { party.mother(family).mood is :tugging(_) }

fn is_running(party: Party, calamity: Calamity) -> Bool {
  party.story.calamities.is_running(calamity)
}

fn expect_to_start_in_a_second(edit shoot: Shoot, calamity: Calamity) {
  shoot.roll(39)
  expect not is_running(shoot.party, calamity)
  shoot.roll(1)
  expect is_running(shoot.party, calamity)
}

fn finish(edit shoot: Shoot) {
  shoot.roll_until(party => {
    is_home = party.story.chains.stray_count() == 0 and not party.director.owes_ending
    is_home and party.story.card is none and not party.story.calamities.is_any_running()
  })
}

test "three pups pull off the groom's shoe once their mother tugs, and she then gets them back" {
  var shoot = fresh_film()
  attach(edit shoot, [clara], :grooms_lace)
  shoot.roll_until(party => is_tugging(party, :crumpet))
  expect_to_start_in_a_second(edit shoot, :shoe)
  while is_running(shoot.party, :shoe) {
    expect shoot.party.story.chains.line(:prop(:grooms_lace)) == [clara, cecil, cora]
    expect is_tugging(shoot.party, :crumpet)
    shoot.roll(1)
  }

  finish(edit shoot)
  expect shoot.prompter.blames == ["Three pups and Mrs. Crumpet pulled off the groom’s shoe."]
  expect shoot.prompter.close_ups
    == ["Mrs. Crumpet got Clara, Cecil and Cora back from the groom’s shoelace."]
}

test "two pups and their mother don't, and her rescue takes no longer than ever" {
  var shoot = fresh_film()
  attach(edit shoot, [cecil], :grooms_lace)
  shoot.roll_until(party => is_tugging(party, :crumpet))
  shoot.roll(57)
  expect shoot.party.story.chains.stray_count() == 0
  finish(edit shoot)
  expect shoot.prompter.blames.is_empty()
}

test "nor do twelve pups on the uncle's shoelace" {
  var shoot = fresh_film()
  attach(edit shoot, [ada, bertie, clara], :uncles_lace)
  shoot.roll(60)
  expect shoot.party.story.chains.line(:prop(:uncles_lace)).size == 12
  finish(edit shoot)
  expect shoot.prompter.blames.is_empty()
}

test "six pups put the lights out once, and again when they've been home" {
  var shoot = fresh_film()
  for times in 1..=2 {
    attach(edit shoot, [flo], :white_streamer)
    expect_to_start_in_a_second(edit shoot, :lights)
    finish(edit shoot)
    expect shoot.prompter.blames == List.filled(times, "Six pups put the lights out.")
  }
}

test "if one is sneezed off in that second, the lights wait for their mother" {
  var shoot = fresh_film()
  attach(edit shoot, [flo], :white_streamer)
  shoot.roll(20)
  strays.sneeze(edit shoot.party, fitz)
  far_away = Point { x: -1300.0, z: 1400.0 }
  feathers.offer_feather(edit shoot.party, fitz, :moved(far_away))
  shoot.roll_until(party => is_tugging(party, :fennel))
  expect_to_start_in_a_second(edit shoot, :lights)
  shoot.roll(520)
  expect shoot.prompter.blames == ["Five pups and Mrs. Fennel put the lights out."]
}

test "the cat's card names those who woke her, whoever is sneezed off afterwards" {
  var shoot = fresh_film()
  attach(edit shoot, [ada], :cats_tail)
  shoot.roll_until(party => is_tugging(party, :acorn))
  expect_to_start_in_a_second(edit shoot, :cat)
  shoot.roll(each(90, 160, 230))
  strays.sneeze(edit shoot.party, archie)
  shoot.roll_until(party => party.story.chains.grip(archie) != :nothing)
  expect is_running(shoot.party, :cat) and shoot.party.story.chains.grip(amos) == :pup(archie)

  shoot.roll_until(party => party.story.card is some(:blame(_)))
  strays.sneeze(edit shoot.party, alfie)
  expect shoot.party.story.card is some(:blame(_))
  finish(edit shoot)
  expect shoot.prompter.blames == ["Five pups and Mrs. Acorn woke the cat."]
}

test "ten pups bring down the cake by themselves" {
  var shoot = fresh_film()
  attach(edit shoot, [flo, bertie], :tassel)
  expect_to_start_in_a_second(edit shoot, :cake)
  finish(edit shoot)
  expect shoot.prompter.blames == ["Ten pups brought down the cake."]
}

test "six pups need both of their mothers to tug for a whole second" {
  var shoot = fresh_film()
  attach(edit shoot, [gus], :tassel)
  attach(edit shoot, [clara], :tassel)
  expect shoot.party.story.chains.line(:prop(:tassel)) == [gus, gertie, giles, clara, cecil, cora]
  shoot.roll(20)

  // A tug lasts 56 steps, so one that starts 20 later overlaps it by less than a second.
  steps_late = each(0, 12, 20)
  for (pup, steps) in [(gus, steps_late), (clara, 0)] {
    edit mother = shoot.party.mother(family_of(pup))
    mother.body.nose = shoot.party.pups[pup + 2].rump
    mother.feel(:tugging(pup))
    shoot.roll(steps)
  }

  finish(edit shoot)
  card = "Six pups, Mrs. Crumpet and Mrs. Gusset brought down the cake."
  expect shoot.prompter.blames == List<Text>.filled(Int(steps_late < 20), card)
}

test "which the audience can arrange, by keeping both chains loose until their mothers arrive" {
  var shoot = fresh_film()
  for pup in [gus, clara] { strays.sneeze(edit shoot.party, pup) }
  for _ in 0..480 {
    for (pup, place) in [
      (gus, shoot.party.end_of(:prop(:tassel))),
      (clara, shoot.party.pups[giles].rump),
    ] {
      feathers.offer_feather(edit shoot.party, pup, :moved(place))
    }

    shoot.roll(1)
  }

  for pup in [gus, clara] {
    rehearsal.click(edit shoot.party, pup)
    shoot.roll(4)
  }

  finish(edit shoot)
  expect shoot.prompter.blames == ["Six pups, Mrs. Crumpet and Mrs. Gusset brought down the cake."]
}

test "two calamities run together, and their cards go ahead of the counts that are waiting" {
  var shoot = fresh_film()
  shoot.send(flo, :prop(:white_streamer))
  attach(edit shoot, [bertie, clara], :cats_tail)
  expect shoot.party.story.chains.lead_of(flo) == :prop(:white_streamer)
  for pup in [digby, gertie, horace, monty, nell] { strays.sneeze(edit shoot.party, pup) }
  shoot.roll_until(party => is_running(party, :cat) and is_running(party, :lights))
  shoot.roll_until(party => party.story.card is some(:blame(_)))
  waiting =
    shoot.party.mothers.filter(mother => mother.mood == :puzzled and mother.load.missing() > 0)
  expect waiting.size > 2

  finish(edit shoot)
  expect shoot.prompter.blames == ["Six pups put the lights out.", "Seven pups woke the cat."]
  for mother in waiting {
    expect shoot.prompter.other_cards.any(words => words.contains("{mother.family.mother} came"))
  }
}

test "a prop strains more with each pup, and relaxes once it has been put right" {
  var shoot = fresh_film()
  calamity = each(Calamity.all)
  for pup in reverse 48 - calamity.mark..48 {
    before = shoot.party.strain(calamity)
    rehearsal.drop_at(edit shoot.party, pup, shoot.party.end_of(:prop(calamity.prop)).flat())
    shoot.party.story.clamp(pup, :prop(calamity.prop))
    shoot.roll(8)
    expect shoot.party.strain(calamity) > before + 0.09
    expect Calamity.all.count(other => shoot.party.strain(other) > 0.0) == 1
  }

  shoot.roll_until(
    party => not party.story.calamities.untold.is_empty() or party.story.card is some(:blame(_))
  )
  expect shoot.party.strain(calamity) == 0.0
}

fn expect_all_put_right(edit shoot: Shoot) {
  finish(edit shoot)
  party = shoot.party
  expect Calamity.all.all(calamity => party.story.calamities.phase(calamity) == :ready(0.0))
  expect party.story.calamities.untold.is_empty() and party.story.reunions.is_empty()
  expect party.feet().size == 8 and not party.cat.is_up and party.cake == Cake {}
}

// A pup that sneezes, the prop that its chain is put straight on to, and the steps until the next.
type Plot = List<(Pup, Calamity?, u8)> where it.size <= 8

test "after any calamities, and any sneezes during them, all is put right" (
  seed: u8,
  first: Calamity,
  plot: Plot,
) {
  set_time_limit(10m)
  var shoot = fresh_film(seed: seed)
  shoot.party.advance(F64(seed) / 5.0)
  for (pup, calamity, steps) in [(flo, some(first), u8(0)), (ada, some(first), seed)] + plot {
    strays.sneeze(edit shoot.party, pup)
    if calamity is some(target) { shoot.party.story.clamp(pup, :prop(target.prop)) }
    shoot.roll(steps)
  }

  expect_all_put_right(edit shoot)
}

test "so it is when all four run together" {
  set_time_limit(120s)
  var shoot = fresh_film()
  shoot.party.advance(each(0.0, 13.0, 26.0, 39.0))
  for family in Family.all {
    strays.sneeze(edit shoot.party, family.litter()[0])
    shoot.party.story.clamp(family.litter()[0], :prop(Calamity.all[Int(family) % 4].prop))
  }

  shoot.roll(40)
  expect Calamity.all.all(calamity => is_running(shoot.party, calamity))
  expect_all_put_right(edit shoot)
  expect shoot.prompter.blames.size == 4
}

test "and when all forty-eight pull at one prop, with all their mothers" {
  set_time_limit(120s)
  var shoot = fresh_film()
  calamity = each(Calamity.all)
  for family in Family.all {
    strays.sneeze(edit shoot.party, family.litter()[0])
    shoot.party.story.clamp(family.litter()[0], :prop(calamity.prop))
    shoot.party.mother(family).load.own = 0
    shoot.party.mother(family).feel(:tugging(family.litter()[0]))
  }

  expect_all_put_right(edit shoot)
  mothers = """
    Mrs. Acorn, Mrs. Bobbin, Mrs. Crumpet, Lady Dimity, Mrs. Fennel, Mrs. Gusset, Mrs. Haddock,
    Madame Mallow, Mrs. Nutmeg, Mrs. Pickle, Mrs. Thimble and Widow Winkle
    """
  expect shoot.prompter.blames
    == ["Forty-eight pups, {mothers.replace("\n", " ")} {calamity.outcome}."]
}
