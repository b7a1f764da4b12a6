import /site/src/rules/roll_call { ada }

fn pitches_on(beat: Size, is_worried: Bool) -> List<Int> {
  notes_on(beat, is_worried).map(note => note.pitch)
}

expect pitches_on(0, false) == [48, 67] and pitches_on(48, false) == [48, 67]
expect pitches_on(2, false) == [55, 64, 76] and pitches_on(2, true) == [55, 63, 75]
expect pitches_on(4, false) == [55, 64]

test "the tune turns minor for a stray, and gives way to a calamity until it's over" {
  var story = Story()
  expect music_for(story, 2) == notes_on(2, false)
  _ = story.sneeze(ada)
  story.clamp(ada, :prop(:grooms_lace))
  expect music_for(story, 2) == notes_on(2, true)
  story.pass_time(:shoe, [], 1.0)
  expect music_for(story, 2).map(note => note.pitch) == [62, 68, 65, 71, 38]
  story.pass_time(:shoe, [], 10.0)
  expect music_for(story, 2) == notes_on(2, true)
}
