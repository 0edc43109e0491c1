// The pulleys turn a music box, so its waltz plays only while the line moves.
import browser
import storage
import ./game
import ./hands
import ./rules/line

// Pitches are in semitones above middle C. The whole tune takes one crossing.
const waltz = [
  4, 7, 12, 16, 12, 7, 5, 9, 14, 17, 14, 9, 7, 11, 14, 19, 17, 14, 16, 12, 9, 14, 11, 7,
]

const arrival = [12, 16, 19, 24]
const scandal = [7, 6, 5, 4]
const gasp = [15, 21]
const wink = [24, 28]
const knock = [-15, -15, -15]

live muted = storage.slot("muted", false)
pub live is_muted = @muted.value

pub fn toggle() { @muted.set(not @is_muted) }

var audio: AudioContext? = none

// A browser allows sound only after a press, and some only after its release.
task wake_audio {
  restart on hands.is_holding, game.is_demonstration, @is_muted

  if @is_muted { return }
  if @audio is some(context) {
    _ = await context.resume() catch _ { return }
  } else if (hands.is_holding or game.is_demonstration) and window.supports("AudioContext") {
    @audio = AudioContext()
  }
}

// Every tone goes out through this, so that they can all be cut off at once.
var speaker: GainNode? = none

// A browser can stop the sound in the middle of a tone, and would play the rest when it came back.
task cut_off_stopped_tones {
  run while @audio is not none

  context = @audio else return
  loop {
    fresh = GainNode(context)
    fresh.connect(context.destination)
    @speaker = fresh
    _ = await context.next_statechange()
    while context.state == :running { _ = await context.next_statechange() }
    fresh.disconnect()
  }
}

live notes_played = (game.attempt.hauled * waltz.size).ceil_div(line.travel)
live words_read = game.attempt.glimpses.size

task turn_music_box {
  restart on @notes_played

  if @notes_played > 0 { play([waltz[@notes_played - 1]], 0.0, 1.0) }
}

task gasp_at_words {
  restart on @words_read

  latest = game.attempt.glimpses.last() else return
  play(if game.aim.role(latest.word.text) == :rumor { wink } else { gasp }, 0.06, 0.15)
}

// Several shutters can stir at once. The last to begin has the longest to go before it opens.
live last_to_stir = game.attempt.courtyard.neighbors
  .filter(it => it.routine.is_stirring(game.attempt.phase))
  .max_by(it => it.routine.period - it.routine.since_opening(game.attempt.phase))?.who

task rattle_shutters {
  run while game.attempt.hauled > 0 and @last_to_stir is not none
  restart on @last_to_stir

  play(knock, 0.1, 0.07)
}

task ring_supper_bell {
  run while game.is_past_bell

  play([-5, 7, 10], 0.0, 2.5)
}

task greet_notes {
  run while game.attempt.has_arrived()

  play(if game.is_success { arrival } else { scandal }, 0.14, 1.0)
}

// `gap` and `length` are in seconds.
fn play(pitches: [Int], gap: F64, length: F64) {
  if @is_muted { return }
  output = @speaker else return
  context = output.context

  // Until the browser allows sound its clock stands still, so the tones would pile up for later.
  if context.state != :running { return }
  for i, pitch in pitches {
    start = context.current_time + F64(i) * gap
    tone = OscillatorNode(context, frequency: 261.63 * (F64(pitch) / 12.0).exp2(), type: :triangle)
    volume = GainNode(context, gain: 0.0)
    volume.gain.set_value_at_time(0.0, start)
    volume.gain.linear_ramp_to_value_at_time(0.12, start + 0.005)
    volume.gain.exponential_ramp_to_value_at_time(0.001, start + length)
    tone.connect(volume)
    volume.connect(output)
    tone.start(start)
    tone.stop(start + length)
  }
}
