// The plip of a drop as it lands. It's off until someone asks for it.
import browser
import ./world { World }

// In a downpour, only one drop in this many ticks is heard.
const ticks_between_plips = 3

pub var is_on = false

// A browser allows sound only after a click, so this is made at the first.
var audio: AudioContext? = none
var last_heard = 0

pub fn toggle() {
  @is_on = not @is_on
  if @audio is none and window.supports("AudioContext") { @audio = AudioContext() }
}

pub fn listen_to(world: World) {
  if not @is_on { return }
  splash = world.splashes.last() else return

  // Starting again sets the ticks back, so the gap can be in either direction.
  if (splash.tick - @last_heard).abs() < ticks_between_plips { return }
  @last_heard = splash.tick
  plip(F64(if splash.is_under_water { 160 + Random.below(140) } else { 520 + Random.below(600) }))
}

// A short note that slides upward, as a bubble's does.
fn plip(pitch: F64) {
  context = @audio else return
  now = context.current_time
  tone = OscillatorNode(context, frequency: pitch)
  tone.frequency.set_value_at_time(pitch, now)
  tone.frequency.exponential_ramp_to_value_at_time(pitch * 1.9, now + 0.09)
  volume = GainNode(context, gain: 0.0)
  volume.gain.set_value_at_time(0.0, now)
  volume.gain.linear_ramp_to_value_at_time(0.1, now + 0.005)
  volume.gain.exponential_ramp_to_value_at_time(0.001, now + 0.11)
  tone.connect(volume)
  volume.connect(context.destination)
  tone.start(now)
  tone.stop(now + 0.12)
}
