// Small sounds, which follow the game without the game knowing of them.
import browser
import storage
import ./game
import ./hand

// A pentatonic scale, in semitones, so that any notes sound well together.
const scale = [0, 2, 4, 7, 9]

live setting = storage.slot("sound", true)
pub live is_on = @setting.value

// A browser allows sound only after a click or a key press, so this is made for the first note.
var audio: AudioContext? = none

pub fn toggle() { @setting.set(not @is_on) }

task chime_for_each_light {
  loop {
    before = hand.lights_glowing
    await until hand.lights_glowing != before
    if hand.lights_glowing > before { play(pitch(hand.lights_glowing), :sine, 1.2) }
  }
}

task tick_for_each_strand {
  loop {
    before = hand.preview.strands.size
    await until hand.preview.strands.size != before
    play(if hand.preview.strands.size > before { 330.0 } else { 220.0 }, :triangle, 0.06)
  }
}

task munch {
  run while game.hunt?.act() == :chewing

  for i, frequency in [110.0, 92.0, 70.0] { play(frequency, :sawtooth, 0.16, delay: 0.17 * F64(i)) }
}

task ring_for_each_star {
  run while game.verdict is not none

  verdict = game.verdict else return
  for star in 0..verdict.stars {
    play(pitch(3 + 2 * star), :sine, 1.4, delay: 0.15 * F64(star))
  }
}

fn pitch(note: Int) -> F64 {
  semitones = 12 * (note / scale.size) + scale[note % scale.size]
  392.0 * (F64(semitones) / 12.0).exp2()
}

fn play(frequency: F64, wave: OscillatorType, seconds: F64, delay: F64 = 0.0) {
  if not @is_on or not Window.is_visible() { return }
  if @audio is none and window.supports("AudioContext") { @audio = AudioContext() }
  context = @audio else return
  start = context.current_time + delay
  tone = OscillatorNode(context, frequency: frequency, type: wave)
  volume = GainNode(context)
  volume.gain.set_value_at_time(0, start)
  volume.gain.linear_ramp_to_value_at_time(0.09, start + 0.01)
  volume.gain.exponential_ramp_to_value_at_time(0.001, start + seconds)
  tone.connect(volume)
  volume.connect(context.destination)
  tone.start(start)
  tone.stop(start + seconds)
}
