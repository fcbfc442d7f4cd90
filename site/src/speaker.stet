// Makes the sounds. Three voices run all the time, and each frame sets how loud they are.
import browser
import ./engine { Scene }
import ./loudness { loudness_of }
import ./play
import ./settings

data Voice { filter: BiquadFilterNode, volume: GainNode }
data Voices { context: AudioContext, rustle: Voice, sigh: Voice, motor: Voice, hum: OscillatorNode }

var voices: Voices? = none

// A browser allows sound only after a click or a key press, or once a finger has been lifted.
pub action wake() {
  restart if running

  if not settings.has_sound or not window.supports("AudioContext") { return }
  if @voices is none { @voices = new_voices(AudioContext()) }
  if @voices is some(voices) and voices.context.state == :suspended {
    // If the browser refuses, the next press asks again.
    await voices.context.resume() catch _ {}
  }
}

fn new_voices(context: AudioContext) -> Voices {
  noise = new_noise(context)
  hum = OscillatorNode(context, type: :sawtooth)
  hum.start()
  Voices {
    context,
    rustle: new_voice(
      context,
      noise,
      BiquadFilterNode(context, type: :bandpass, frequency: 4200, q: 0.8),
    ),
    sigh: new_voice(context, noise, BiquadFilterNode(context, type: :bandpass, q: 2.0)),
    motor: new_voice(context, hum, BiquadFilterNode(context, type: :lowpass, frequency: 600)),
    hum,
  }
}

fn new_noise(context: AudioContext) -> AudioBufferSourceNode {
  samples = List.filled_by(48_000, _ => F32(Random.below(2001) - 1000) / 1000.0)
  buffer = context.create_buffer(1, samples.size, context.sample_rate)
  buffer.copy_to_channel(Float32Array(samples), 0)
  noise = AudioBufferSourceNode(context, buffer: buffer, loop_value: true)
  noise.start()
  noise
}

fn new_voice(context: AudioContext, source: AudioNode, filter: BiquadFilterNode) -> Voice {
  volume = GainNode(context, gain: 0)
  source.connect(filter)
  filter.connect(volume)
  volume.connect(context.destination)
  Voice { filter, volume }
}

pub fn follow(scene: Scene) {
  all = @voices else return
  if not settings.has_sound { return }
  (air, now) = (scene.gauges.air, all.context.current_time)
  loudness = loudness_of(air, scene.rustle)
  all.rustle.sound(0.16 * loudness.rustle, now)
  all.sigh.sound(0.4 * loudness.sigh, now)
  all.motor.sound(0.07 * loudness.motor, now)
  all.sigh.filter.frequency.value = 280.0 + 900.0 * air.vacuum
  all.hum.frequency.value = 65.0 + 95.0 * air.vacuum
}

// A voice fades unless the next frame keeps it up, so a hidden or muted tab falls silent.
fn Voice.sound(self, gain: F64, now: F64) {
  @volume.gain.cancel_scheduled_values(now)
  @volume.gain.set_target_at_time(gain, now, 0.04)
  @volume.gain.set_target_at_time(0, now + 0.2, 0.04)
}

task cheer {
  run while play.gauges.is_done

  all = @voices else return
  if not settings.has_sound { return }
  for i, frequency in [523.25, 659.25, 783.99, 1046.5] {
    chime(all.context, frequency, F64(i) * 0.1)
  }
}

fn chime(context: AudioContext, frequency: F64, delay: F64) {
  start = context.current_time + delay
  tone = OscillatorNode(context, frequency: frequency, type: :triangle)
  volume = GainNode(context)
  volume.gain.set_value_at_time(0.14, start)
  volume.gain.exponential_ramp_to_value_at_time(0.001, start + 0.8)
  tone.connect(volume)
  volume.connect(context.destination)
  tone.start(start)
  tone.stop(start + 0.8)
}
