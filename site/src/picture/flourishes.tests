import /site/src/rules/roll_call { basil, bea, bertie }

test "numbers go up one at a time, over just the pups that are behind her" {
  var opening = Party(1)
  _ = opening.story.sneeze(basil)
  expect numbers_counted(opening, Mother { ..opening.mother(:bobbin), mood_age: 0.1 })
    == [(bertie, 1)]
  expect numbers_counted(opening, Mother { ..opening.mother(:bobbin), mood_age: 3.0 })
    == [(bertie, 1), (bea, 2)]
}
