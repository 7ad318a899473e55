// The page's noises, which are all made of short gliding tones.
import browser
import storage
import ./motion { seconds_per_bone }
import ./notice

live setting = storage.slot("is_muted", false, shows_notice: false)
pub live is_muted = @setting.value

// A browser allows sound only after a click or a key press, so this is made for the first noise.
var audio: AudioContext? = none

data Tone { delay: F64 = 0.0, from_hertz: F64, to_hertz: F64, seconds: F64, volume: F64 }

pub fn toggle() {
  @setting.set(not @is_muted)
  notice.report(:sound, not @setting.has_failed)
}

// Each joint pops as the ripple reaches it, and is higher and fainter the further it is.
pub fn ripple(distances: [Int]) {
  for joint, distance in distances {
    bones = F64(distance)
    pitch = 620.0 + 130.0 * bones + 17.0 * F64(joint)
    play(Tone {
      delay: bones * seconds_per_bone + F64(joint % 3) * 0.014,
      from_hertz: pitch * 1.8,
      to_hertz: pitch * 0.3,
      seconds: 0.06,
      volume: 0.35 / (1.0 + bones * 1.5),
    })
  }
}

pub fn groan() {
  play(Tone { from_hertz: 170.0, to_hertz: 90.0, seconds: 0.3, volume: 0.35 })
}

pub fn fanfare() {
  for i, hertz in [392.0, 523.25, 659.25, 783.99, 1046.5] {
    play(Tone {
      delay: 0.45 + F64(i) * 0.11,
      from_hertz: hertz,
      to_hertz: hertz,
      seconds: 0.9,
      volume: 0.14,
    })
  }
}

fn play(tone: Tone) {
  if @is_muted { return }
  if @audio is none and window.supports("AudioContext") { @audio = AudioContext() }
  context = @audio else return
  start = context.current_time + tone.delay
  end = start + tone.seconds
  voice = OscillatorNode(context, type: :triangle)
  voice.frequency.set_value_at_time(tone.from_hertz, start)
  voice.frequency.exponential_ramp_to_value_at_time(tone.to_hertz, end)
  loudness = GainNode(context)
  loudness.gain.set_value_at_time(tone.volume, start)
  loudness.gain.exponential_ramp_to_value_at_time(0.001, end)
  voice.connect(loudness)
  loudness.connect(context.destination)
  voice.start(start)
  voice.stop(end)
}
