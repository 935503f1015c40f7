// The sounds, which are all synthesized.
import browser
import random
import storage
import ./rules/game { Event, Outcome }

data Speaker { context: AudioContext, wind_pitch: AudioParam, wind_volume: AudioParam }

var speaker: Speaker? = none

live choice = storage.slot("sound", true)
pub live is_on = @choice.value

pub fn toggle() {
  @choice.set(not @is_on)
  wake()
}

// A browser allows sound only after a click or a key press, so call this from one.
pub fn wake() {
  if not @is_on or @speaker is not none or not window.supports("AudioContext") { return }
  context = AudioContext()
  hiss = AudioBufferSourceNode(context, buffer: white_noise(), loop_value: true)
  filter = BiquadFilterNode(context, type: :bandpass, q: 1.4)
  volume = GainNode(context, gain: 0)
  hiss.connect(filter)
  filter.connect(volume)
  volume.connect(context.destination)
  hiss.start()
  @speaker = Speaker { context, wind_pitch: filter.frequency, wind_volume: volume.gain }
}

fn white_noise() -> AudioBuffer {
  var rng = random.new(0)
  samples = List.filled_by(66_000, _ => F32(2.0 * rng.float() - 1.0))
  buffer = AudioBuffer(length: samples.size, sample_rate: 22_050)
  buffer.copy_to_channel(Float32Array(samples), 0)
  buffer
}

// The strength goes from 0, which is silent, to 1.
pub fn blow(strength: F64) {
  output = @speaker else return
  now = output.context.current_time
  output.wind_pitch.set_target_at_time(200.0 + 700.0 * strength, now, 0.1)
  output.wind_volume.set_target_at_time(
    if @is_on { 0.4 * strength.pow(1.5) } else { 0.0 },
    now,
    0.1,
  )
}

pub fn announce(event: Event) {
  match event {
    // A larger drop makes a deeper sound.
    :drank(amount) => ring(1900.0 / F64(amount).cbrt(), 0.16, glide: 1.9)
    :spilled(drop) => ring(2600.0 / F64(drop.amount).cbrt(), 0.04, glide: 0.6)
    :crumbled(_) => ring(90.0, 0.7, glide: 0.4)
    :stumbled => ring(220.0, 0.3, glide: 0.3)
  }
}

pub fn play_ending(outcome: Outcome) {
  tune = match outcome {
    :home => [392.0, 523.25, 659.25, 784.0]
    :sunstruck => [392.0, 349.23, 311.13, 261.63]
  }

  for i, pitch in tune { ring(pitch, 0.9, delay: 0.17 * F64(i)) }
}

// `glide` is the ratio of the last pitch to the first.
fn ring(pitch: F64, seconds: F64, glide: F64 = 1.0, delay: F64 = 0.0) {
  if not @is_on { return }
  context = @speaker?.context else return
  start = context.current_time + delay
  tone = OscillatorNode(context)
  tone.frequency.set_value_at_time(pitch, start)
  tone.frequency.exponential_ramp_to_value_at_time(pitch * glide, start + seconds)
  volume = GainNode(context)
  volume.gain.set_value_at_time(0.16, start)
  volume.gain.exponential_ramp_to_value_at_time(0.001, start + seconds)
  tone.connect(volume)
  volume.connect(context.destination)
  tone.start(start)
  tone.stop(start + seconds)
}
