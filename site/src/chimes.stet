// A few soft notes for each turn.
import browser
import ./game { Turn }

pub port Speaker {
  sound(tune: [Int])
}

pub data WebAudio {}

pub WebAudio is Speaker {
  fn sound(self, tune: [Int]) { ring_all(tune) }
}

var audio: AudioContext? = none
var unheard: Turn? = none

pub fn play(turn: Turn) { @unheard = turn }

task sound_turns {
  restart on @unheard

  if @unheard.take() is some(turn) { Speaker.sound(notes(turn)) }
}

fn ring_all(tune: [Int]) {
  // A browser allows sound only once the person has done something. If it can't say whether they
  // have, or won't make a context, the game is silent.
  if @audio is none
      and window.supports("AudioContext")
      and navigator.supports("userActivation")
      and navigator.user_activation.has_been_active {
    @audio = AudioContext() catch _ { return }
  }

  context = @audio else return
  for index, note in tune {
    ring(context, note, context.current_time + 0.11 * F64(index))
  }
}

// The notes are in semitones above middle C. A step rings higher the stronger it leaves its piece.
fn notes(turn: Turn) -> List<Int> {
  if turn.after.outcome() is some(outcome) {
    return if outcome is :won(:rings, _) { [7, 12, 16, 19, 24] } else { [12, 7, 3, 0] }
  }

  if turn.captures(:rings) > turn.captures(:crosses) { return [12, 19] }
  if turn.captures(:crosses) > 0 { return [8, 3] }
  match turn.move {
    :step(_, to) => [9 + turn.after.board.light.strength(to) / 4]
    :pillar(_) => [-5, 0]
  }
}

fn ring(context: AudioContext, note: Int, start: F64) {
  tone = OscillatorNode(context, frequency: 261.63 * (F64(note) / 12.0).exp2())
  volume = GainNode(context, gain: 0.0)
  volume.gain.set_value_at_time(0.0, start)
  volume.gain.linear_ramp_to_value_at_time(0.09, start + 0.01)
  volume.gain.exponential_ramp_to_value_at_time(0.001, start + 0.45)
  tone.connect(volume)
  volume.connect(context.destination)
  tone.start(start)
  tone.stop(start + 0.45)
}
