// What the cinema's pianist plays. Pitches are MIDI numbers, in which 60 is middle C.
import /site/src/rules/story { Story }
import /site/src/stage/dancers { bar_seconds }
import /site/src/stage/party { GagKind }

pub const beat_seconds = bar_seconds / 3.0

pub data Note { pitch: Int, loudness: F64, seconds: F64, delay: F64 = 0.0 }

table Chord | bass: Int | low: Int | high: Int {
  c         | 48        | 55       | 64
  f         | 41        | 57       | 60
  g         | 43        | 59       | 65
}

// Each bar has a chord and three beats of melody, where 0 lets the last note sound on.
const tune: List<(Chord, [Int; 3])> = [
  (:c, [67, 72, 76]), (:c, [79, 0, 76]), (:g, [77, 0, 74]), (:g, [71, 0, 0]),
  (:g, [67, 71, 74]), (:g, [81, 0, 79]), (:c, [76, 0, 72]), (:c, [67, 0, 0]),
  (:c, [72, 76, 79]), (:c, [84, 0, 79]), (:f, [81, 0, 77]), (:f, [72, 74, 77]),
  (:c, [76, 79, 76]), (:g, [74, 0, 71]), (:c, [72, 0, 0]), (:g, [0, 0, 0]),
]

pub fn music_for(story: Story, beat: Size) -> List<Note> {
  if story.calamities.is_any_running() { return hurry_on(beat) }
  notes_on(beat, story.chains.stray_count() > 0)
}

// The tune turns minor while any pup is astray.
fn notes_on(beat: Size, is_worried: Bool) -> List<Note> {
  (chord, melody) = tune[beat / 3 % tune.size]
  var notes: List<Note> = if beat % 3 == 0 {
    [Note { pitch: chord.bass, loudness: 0.16, seconds: 0.9 }]
  } else {
    [chord.low, chord.high].map(pitch => Note { pitch, loudness: 0.05, seconds: 0.35 })
  }

  if melody[beat % 3] != 0 {
    notes.push(Note { pitch: melody[beat % 3], loudness: 0.1, seconds: 1.3 })
  }

  if is_worried { notes.map(in_minor) } else { notes }
}

// In a calamity the pianist drops the tune, and hammers at a diminished chord that keeps climbing.
fn hurry_on(beat: Size) -> List<Note> {
  root = 60 + beat % 8
  tremolo = List.filled_by(4, index => Note {
    pitch: root + [0, 6, 3, 9][index],
    loudness: 0.09,
    seconds: 0.25,
    delay: F64(index) * beat_seconds / 4.0,
  })

  tremolo + [Note { pitch: root - 24, loudness: 0.16, seconds: 0.35 }]
}

// Flattens each E and A.
fn in_minor(note: Note) -> Note {
  if note.pitch % 12 is 4 | 9 { Note { ..note, pitch: note.pitch - 1 } } else { note }
}

pub fn flourish_for(gag: GagKind) -> List<Note> {
  run: List<Int> = match gag {
    :sneeze => [91, 96, 90, 86, 83]
    :bite => [55, 60]
    :pop => [72, 79, 84, 88, 91, 96]
    :calamity(_) => [96, 93, 90, 87, 84, 81, 78, 75, 42, 36]
    :splat => [48, 47, 42, 41, 37, 36, 35]
  }

  List.filled_by(run.size, index => Note {
    pitch: run[index],
    loudness: 0.08,
    seconds: 0.4,
    delay: F64(index) * 0.05,
  })
}
