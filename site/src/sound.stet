// The game's sounds, all made on the spot, and the button that turns them off.
import browser
import icons { Icon }
import random
import storage
import ./cues { Cue }

live is_muted = storage.slot("tablecloth-muted", false)

// A browser allows sound only after a click or a key press, so this is made for the first one.
var audio: AudioContext? = none

pub fn play(cue: Cue) {
  if @is_muted.value or not window.supports("AudioContext") { return }
  if @audio is none { @audio = AudioContext() }
  context = @audio else return
  match cue {
    :whoosh => hiss(context, 350.0, 2600.0, seconds: 1.1, volume: 0.3)
    :clink => for pitch in [2350.0, 3520.0] { ring(context, pitch, seconds: 0.25) }
    :rattle => ring(context, 1250.0, seconds: 0.05, volume: 0.05)
    :clatter => for i, pitch in [620.0, 1480.0, 990.0] {
      ring(context, pitch, seconds: 0.2, delay: 0.6 + 0.09 * F64(i))
    }
    :smash => {
      hiss(context, 5200.0, 2400.0, seconds: 0.5, volume: 0.35, delay: 0.9)
      for i, pitch in [3100.0, 4300.0, 2700.0, 5100.0] {
        ring(context, pitch, seconds: 0.15, delay: 0.9 + 0.06 * F64(i), volume: 0.05)
      }
    }
    :fanfare => for i, pitch in [523.25, 659.26, 783.99, 1046.5] {
      ring(context, pitch, seconds: 1.1, delay: 0.11 * F64(i))
    }
    :sigh => for i, pitch in [311.13, 233.08] {
      ring(context, pitch, seconds: 0.5, delay: 0.18 * F64(i))
    }
  }
}

fn ring(context: AudioContext, pitch: F64, seconds: F64, delay: F64 = 0.0, volume: F64 = 0.1) {
  start = context.current_time + delay
  tone = OscillatorNode(context, frequency: pitch, type: :triangle)
  tone.connect(envelope(context, start, 0.004, seconds, volume))
  tone.start(start)
  tone.stop(start + seconds)
}

// Noise, through a filter that slides from one pitch to another.
fn hiss(context: AudioContext, from: F64, to: F64, seconds: F64, volume: F64, delay: F64 = 0.0) {
  start = context.current_time + delay
  filter = BiquadFilterNode(context, type: :bandpass)
  filter.frequency.set_value_at_time(from, start)
  filter.frequency.exponential_ramp_to_value_at_time(to, start + seconds)
  filter.connect(envelope(context, start, if from < to { 0.25 } else { 0.004 }, seconds, volume))
  source = AudioBufferSourceNode(context, buffer: noise(), loop_value: true)
  source.connect(filter)
  source.start(when: start)
  source.stop(start + seconds)
}

fn noise() -> AudioBuffer {
  var dice = random.new(1)
  samples = List.filled_by(12_000, _ => F32(dice.float() * 2.0 - 1.0))
  buffer = AudioBuffer(length: samples.size, sample_rate: 24_000)
  buffer.copy_to_channel(Float32Array(samples), 0)
  buffer
}

// A way to the speakers that swells for `attack` seconds, and then dies away.
fn envelope(context: AudioContext, start: F64, attack: F64, seconds: F64, volume: F64) -> GainNode {
  node = GainNode(context, gain: 0)
  node.gain.set_value_at_time(0, start)
  node.gain.linear_ramp_to_value_at_time(volume, start + attack)
  node.gain.exponential_ramp_to_value_at_time(0.001, start + seconds)
  node.connect(context.destination)
  node
}

pub view SoundSwitch() {
  <button
    class="icon ghost"
    aria-label="Mute"
    data-tip="Mute"
    aria-pressed={@is_muted.value}
    on.click={@is_muted.set(not @is_muted.value)}
  >
    <Icon name={if @is_muted.value { icons.volume_x } else { icons.volume_2 }}/>
  </button>
}
