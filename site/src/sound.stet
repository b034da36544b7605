// The studio's sounds, which are all made from tones and filtered noise.
import browser
import random
import storage

live mute_setting = storage.slot("muted", false)
pub live is_muted = @mute_setting.value

data Output { context: AudioContext, volume: GainNode, noise: AudioBuffer }

// A browser allows sound only after a click or a key press, so this is made for the first sound.
var audio: Output? = none

pub fn toggle() { @mute_setting.set(not @is_muted) }

// This also silences a sound that has already begun.
task follow_setting {
  restart on @is_muted

  if @audio is some(audio) {
    audio.volume.gain.value = if @is_muted { 0.0 } else { 1.0 }
  }
}

pub fn pour() {
  hiss(pitch: 5200.0, loudness: 0.16, rise: 0.04, seconds: 0.4)
}

pub fn roar() { hiss(pitch: 150.0, loudness: 1.0, rise: 0.9, seconds: 5.0) }

pub fn die() {
  hiss(pitch: 1500.0, loudness: 0.2, rise: 0.002, seconds: 0.04)
}

pub fn crack() {
  hiss(pitch: 3400.0, loudness: 0.5, rise: 0.002, seconds: 0.09)
  pitch = 2200.0 + F64(Random.below(900))
  for overtone in [1.0, 1.58, 2.31] { ring(pitch * overtone, seconds: 0.4) }
}

// A better sale gets a longer chime.
pub fn chime(stars: Size) {
  for at, pitch in [523.25, 659.25, 783.99, 1046.5, 1318.5][..2 + stars] {
    ring(pitch, seconds: 1.4, delay: 0.11 * F64(at))
  }
}

fn hiss(pitch: F64, loudness: F64, rise: F64, seconds: F64) {
  output = ready_output() else return
  source = AudioBufferSourceNode(output.context, buffer: output.noise, loop_value: true)
  filter = BiquadFilterNode(output.context, frequency: pitch, type: :bandpass)
  now = output.context.current_time
  source.connect(filter)
  filter.connect(envelope(output, loudness, now, rise, seconds))
  source.start(now)
  source.stop(now + seconds)
}

fn ring(pitch: F64, seconds: F64, delay: F64 = 0.0) {
  output = ready_output() else return
  tone = OscillatorNode(output.context, frequency: pitch)
  start = output.context.current_time + delay
  tone.connect(envelope(output, 0.06, start, 0.004, seconds))
  tone.start(start)
  tone.stop(start + seconds)
}

fn envelope(output: Output, loudness: F64, start: F64, rise: F64, seconds: F64) -> GainNode {
  node = GainNode(output.context)
  node.gain.set_value_at_time(0.0, start)
  node.gain.linear_ramp_to_value_at_time(loudness, start + rise)
  node.gain.exponential_ramp_to_value_at_time(0.001, start + seconds)
  node.connect(output.volume)
  node
}

fn ready_output() -> Output? {
  if @is_muted or not window.supports("AudioContext") { return none }
  if @audio is none {
    context = AudioContext()
    volume = GainNode(context)
    volume.connect(context.destination)
    @audio = Output { context, volume, noise: white_noise() }
  }

  @audio
}

fn white_noise() -> AudioBuffer {
  samples = 44_100
  var rng = random.new(0)
  levels = List.filled_by(samples, _ => F32(rng.float() * 2.0 - 1.0))
  buffer = AudioBuffer(length: samples, sample_rate: samples)
  buffer.copy_to_channel(Float32Array(levels), 0)
  buffer
}
