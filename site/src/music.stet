// Plays the tune while there's dancing.
import browser
import icons { Icon }

import ./performance
import ./tune { beats_a_figure }

const beat_seconds = performance.figure_seconds / F64(beats_a_figure)

var is_on = false

// A browser allows sound only after a click, so this is made when the music is first turned on.
var audio: AudioContext? = none

live beat = (performance.time * F64(beats_a_figure)).floor().to_int() else 0

pub view Switch() {
  <button aria-pressed={@is_on} on.click={toggle()}>
    <Icon name={if @is_on { icons.volume_2 } else { icons.volume_x }}/>"Music"
  </button>
}

fn toggle() {
  @is_on = not @is_on
  if @audio is none and window.supports("AudioContext") { @audio = AudioContext() }
}

// The band plays a beat at a time, so it keeps in step with the dancers and stops when they do.
task play_beat {
  run while @is_on and performance.is_dancing
  restart on @beat

  context = @audio else return
  now = context.current_time + 0.03
  quaver = beat_seconds / 4.0
  for index, pitch in tune.notes_at(@beat) {
    sound(context, pitch, now + F64(index) * quaver, if index == 0 { 0.14 } else { 0.1 })
  }

  root = tune.bass_at(@beat)
  sound(context, root, now, 0.2)
  for harmonic in [2.0, 3.0] { sound(context, root * harmonic, now + quaver * 2.0, 0.05) }
}

fn sound(context: AudioContext, pitch: F64, start: F64, loudness: F64) {
  reed = OscillatorNode(context, frequency: pitch, type: :sawtooth)
  softener = BiquadFilterNode(context, frequency: pitch * 4.0)
  volume = GainNode(context, gain: 0.0)
  volume.gain.set_value_at_time(0.0, start)
  volume.gain.linear_ramp_to_value_at_time(loudness, start + 0.02)
  volume.gain.linear_ramp_to_value_at_time(0.0, start + 0.16)
  reed.connect(softener)
  softener.connect(volume)
  volume.connect(context.destination)
  reed.start(start)
  reed.stop(start + 0.17)
}
