import /site/src/rules/calamities { Calamity }
import /site/src/rules/roll_call { bertie, flo }
import /site/src/stage/continuity { fresh_film }

test "the white balloon clears before the cat leaps or the cake falls, and fades back afterwards" {
  var shoot = fresh_film()
  calamity = each(Calamity.all)
  expect clearness_of_white(shoot.party) == 0.0
  shoot.bring_about(calamity, [flo, bertie])
  while shoot.party.story.calamities.age(calamity) is some(age) {
    clearness = clearness_of_white(shoot.party)
    match calamity {
      :cat => expect clearness == 1.0 or age > 8.1
      :cake => expect clearness == 1.0 or not (2.0 < age < 8.0)
      :shoe | :lights => expect clearness == 0.0
    }

    shoot.roll(1)
    expect clearness_of_white(shoot.party).is_near(clearness, 0.1)
  }

  expect clearness_of_white(shoot.party) == 0.0
}
