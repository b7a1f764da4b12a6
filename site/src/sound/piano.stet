// The cinema's piano, which stays shut until it's asked for.
import browser
import /site/src/stage/party { Party }
import ./score { Note, beat_seconds }

pub var is_open = false

var audio: AudioContext? = none
var last_beat = 0
var gags_heard = 0

// A browser allows sound only after a click or a key press, so this is where the audio starts.
pub fn toggle() {
  if @audio is none and window.supports("AudioContext") { @audio = AudioContext() }
  @is_open = not @is_open
}

// Each beat is booked one beat ahead, so that it sounds on time however the frames fall.
pub fn accompany(party: Party) {
  beat = (party.time / beat_seconds).to_int_clamped(0) + 1
  if beat != @last_beat {
    delay = F64(beat) * beat_seconds - party.time
    for note in score.music_for(party.story, beat) {
      strike(Note { ..note, delay: delay + note.delay })
    }
  }

  if party.gag_count != @gags_heard and party.gags.last() is some(gag) {
    for note in score.flourish_for(gag.kind) { strike(note) }
  }

  (@last_beat, @gags_heard) = (beat, party.gag_count)
}

// Each note has two strings, which haven't been tuned for some time.
fn strike(note: Note) {
  if not @is_open { return }
  context = @audio else return
  start = context.current_time + note.delay
  volume = GainNode(context, gain: 0)
  volume.gain.set_value_at_time(0, start)
  volume.gain.linear_ramp_to_value_at_time(note.loudness, start + 0.006)
  volume.gain.exponential_ramp_to_value_at_time(0.001, start + note.seconds)
  volume.connect(context.destination)

  frequency = 440.0 * (F64(note.pitch - 69) / 12.0).exp2()
  for cents in [-7, 7] {
    string = OscillatorNode(context, frequency: frequency, detune: cents, type: :triangle)
    string.connect(volume)
    string.start(start)
    string.stop(start + note.seconds)
  }
}
