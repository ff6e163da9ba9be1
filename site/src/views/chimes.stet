// Each mouse has a note, which it sounds when it tumbles. The page is silent until it's asked.
import browser
import icons { Icon }
import ../game

// These are semitones above the lowest note. A pentatonic scale suits any mice that fall together.
const scale = [12, 9, 7, 4, 2, 0, 14, 16, 19, 21, 24]
const lowest_frequency = 293.66
const ring_seconds = 1.8

var is_on = false
var audio: AudioContext? = none

fn toggle() {
  if @audio is none and window.supports("AudioContext") { @audio = AudioContext() }
  @is_on = not @is_on
  if @is_on { ring(0) }
}

live tumble_counts = game.glacier.herd.mice.map(mouse => mouse.trail.size)

task listen_for_tumbles {
  run while @is_on and game.is_playing

  loop {
    before = @tumble_counts
    await until @tumble_counts != before
    for id, count in @tumble_counts {
      if before.get(id) != count { ring(id) }
    }
  }
}

fn ring(id: Int) {
  context = @audio else return
  now = context.current_time
  frequency = lowest_frequency * (F64(scale[id % scale.size]) / 12.0).exp2()
  tone = OscillatorNode(context, frequency: frequency, type: :sine)
  volume = GainNode(context)
  volume.gain.set_value_at_time(0.0, now)
  volume.gain.linear_ramp_to_value_at_time(0.12, now + 0.015)
  volume.gain.exponential_ramp_to_value_at_time(0.0005, now + ring_seconds)
  tone.connect(volume)
  volume.connect(context.destination)
  tone.start(now)
  tone.stop(now + ring_seconds)
}

pub view ChimesButton() {
  <button
    class="icon ghost"
    aria-label="Chimes"
    data-tip="A chime for each tumble"
    aria-pressed={@is_on}
    on.click={toggle()}
  >
    <Icon name={if @is_on { icons.volume_2 } else { icons.volume_x }}/>
  </button>
}
