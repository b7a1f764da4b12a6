test "numbers go up one at a time, over just the pups that are behind her" {
  var opening = Party(1)
  _ = opening.story.sneeze(7)
  expect numbers_counted(opening, Mother { ..opening.mother(:bobbin), mood_age: 0.1 }) == [(5, 1)]
  expect numbers_counted(opening, Mother { ..opening.mother(:bobbin), mood_age: 3.0 })
    == [(5, 1), (6, 2)]
}
