// The train's whistle, and the clack of its wheels on the rail joint under the crack.
import browser
import icons { Icon }
import storage

// A notice that this wasn't saved could cover the wheels, and the switch works either way.
live is_on = storage.slot("sound", true, area: :device, shows_notice: false)

// A browser allows sound only after a click or a key press, so this is made for the first whistle.
var audio: AudioContext? = none

pub fn whistle() {
  if @is_on.value and @audio is none and window.supports("AudioContext") { @audio = AudioContext() }
  for pitch in [370.0, 440.0, 554.0] { play(pitch * 0.97, pitch, 0.035, 0.7) }
}

pub fn clack() {
  play(150.0, 50.0, 0.22, 0.12)
  play(900.0, 300.0, 0.03, 0.04)
}

// Plays a note that glides from one pitch to another as it dies away.
fn play(first_pitch: F64, last_pitch: F64, loudness: F64, seconds: F64) {
  if not @is_on.value { return }
  context = @audio else return
  now = context.current_time
  tone = OscillatorNode(context, type: :triangle)
  tone.frequency.set_value_at_time(first_pitch, now)
  tone.frequency.exponential_ramp_to_value_at_time(last_pitch, now + seconds / 2.0)
  volume = GainNode(context)
  volume.gain.set_value_at_time(0, now)
  volume.gain.linear_ramp_to_value_at_time(loudness, now + seconds / 12.0)
  volume.gain.exponential_ramp_to_value_at_time(0.001, now + seconds)
  tone.connect(volume)
  volume.connect(context.destination)
  tone.start(now)
  tone.stop(now + seconds)
}

pub view Switch() {
  <button
    class="ghost icon"
    aria-label="Sound"
    aria-pressed={@is_on.value}
    on.click={@is_on.set(not @is_on.value)}
  >
    <Icon name={if @is_on.value { icons.volume_2 } else { icons.volume_x }}/>
  </button>
}
