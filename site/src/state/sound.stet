// The noise of a chimney hitting the ground.
import browser
import random
import ../rules/fall { Height }

// It's a port so that a test can hear it.
pub port Speaker {
  // A browser allows sound only once it has been asked for during a click or a key press.
  wake()
  crash(height: Height)
}

pub data WebAudio {}

var audio: AudioContext? = none

pub WebAudio is Speaker {
  fn wake(self) { start_audio() }

  fn crash(self, height: Height) {
    if sound.audio is some(context) { rumble(context, height) }
  }
}

fn start_audio() {
  if @audio is none and window.supports("AudioContext") { @audio = AudioContext() }
}

const sample_rate = 22_050
const seconds = 2

// A burst of noise that grows duller as it dies away. A taller chimney makes a deeper one.
fn rumble(context: AudioContext, height: Height) {
  var rng = random.new(height)
  buffer = context.create_buffer(1, sample_rate * seconds, sample_rate)
  buffer.copy_to_channel(
    List.filled_by(sample_rate * seconds, _ => F32(rng.float() * 2.0 - 1.0)),
    0,
  )
  noise = AudioBufferSourceNode(context, buffer: buffer)
  muffle = BiquadFilterNode(context, type: :lowpass)
  volume = GainNode(context)
  (start, end) = (context.current_time, context.current_time + F64(seconds))
  muffle.frequency.set_value_at_time(3600.0 / F64(height), start)
  muffle.frequency.exponential_ramp_to_value_at_time(60.0, end)
  volume.gain.set_value_at_time(0.7, start)
  volume.gain.exponential_ramp_to_value_at_time(0.01, end)
  noise.connect(muffle)
  muffle.connect(volume)
  volume.connect(context.destination)
  noise.start()
}
