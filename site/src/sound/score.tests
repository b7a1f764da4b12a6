fn pitches_on(beat: Size, is_worried: Bool) -> List<Int> {
  notes_on(beat, is_worried).map(note => note.pitch)
}

expect pitches_on(0, false) == [48, 67] and pitches_on(48, false) == [48, 67]
expect pitches_on(2, false) == [55, 64, 76] and pitches_on(2, true) == [55, 63, 75]
expect pitches_on(4, false) == [55, 64]
