// Pulls for a number of eighths of a second, which add up exactly.
fn Calamities.pull(edit self, calamity: Calamity, pups: Size, mothers: [Family], eighths: Int) {
  for _ in 0..eighths { @pass_time(Team { calamity, pups, mothers }, 0.125) }
}

test "each starts after one second at its mark, and never below it" {
  (calamity, mark) = each((Calamity.shoe, 5), (:lights, 6), (:cat, 7), (:cake, 10))
  mothers = each<List<Family>>([], [:acorn])
  pups = mark - 2 * mothers.size
  var calamities = Calamities()
  calamities.pull(calamity, pups - 1, mothers, 400)
  calamities.pull(calamity, pups, mothers, 7)
  expect not Calamity.all.any(other => calamities.is_running(other))
  calamities.pull(calamity, pups, mothers, 1)
  expect Calamity.all.filter(other => calamities.is_running(other)) == [calamity]
}

test "a dip restarts the second, but a change of pullers doesn't" {
  var calamities = Calamities()
  calamities.pull(:shoe, 5, [], 7)
  calamities.pull(:shoe, 4, [], 1)
  calamities.pull(:shoe, 5, [], 7)
  expect not calamities.is_running(:shoe)
  calamities.pull(:shoe, 3, [:gusset], 1)
  calamities.pull(:shoe, 9, [], 80)
  expect calamities.untold == [Team { calamity: :shoe, pups: 3, mothers: [:gusset] }]
}

test "it happens again only once it's over and its prop has then been without pups" {
  var calamities = Calamities()
  calamities.pull(:lights, 6, [], 8)
  calamities.pull(:lights, 0, [], 8)
  calamities.pull(:lights, 6, [], 200)
  calamities.pull(:lights, 1, [], 8)
  calamities.pull(:lights, 6, [], 200)
  expect calamities.untold.size == 1
  calamities.pull(:lights, 0, [], 1)
  calamities.pull(:lights, 7, [], 200)
  expect calamities.untold.map(team => team.pups) == [6, 7]
}

test "cards are owed in the order that calamities end" {
  var calamities = Calamities()
  calamities.pull(:cat, 7, [], 12)
  for _ in 0..90 {
    calamities.pull(:cat, 7, [], 1)
    calamities.pull(:lights, 7, [], 1)
  }

  expect calamities.untold.map(team => team.calamity) == [:lights, :cat]
}
