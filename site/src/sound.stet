// A beep for each blink of the light that's being read, for those who turn it on.
import browser
import icons { Icon }
import ./binoculars
import ./game

pub view SoundButton() {
  var is_on = false

  // A browser allows sound only after a click, so this is made at the first one.
  var audio: AudioContext? = none

  live beat = if binoculars.held is some(tent) and game.is_unread(tent) {
    some(binoculars.beat_of(tent.name))
  } else {
    none
  }

  fn toggle() {
    if @audio is none and window.supports("AudioContext") { @audio = AudioContext() }
    @is_on = not @is_on
  }

  // Each beep is given its length as it starts, so none is left ringing when the tab is hidden.
  task follow_light {
    run while @is_on
    restart on @beat

    if @audio is some(context) and @beat is some(blink) and blink.is_lit {
      beats = if blink.marks.ends_with("-") { 2.8 } else { 0.8 }
      beep(context, beats * binoculars.pace.beat_ms / 1000.0)
    }
  }

  <button
    class="ghost icon"
    aria-label="Hear the blinks"
    data-tip="Hear the blinks"
    aria-pressed={@is_on}
    on.click={toggle()}
  >
    <Icon name={if @is_on { icons.volume_2 } else { icons.volume_off }}/>
  </button>
}

fn beep(context: AudioContext, seconds: F64) {
  now = context.current_time
  tone = OscillatorNode(context, frequency: 587.0)
  volume = GainNode(context, gain: 0.0)
  volume.gain.set_target_at_time(0.07, now, 0.004)
  volume.gain.set_target_at_time(0.0, now + seconds, 0.004)
  tone.connect(volume)
  volume.connect(context.destination)
  tone.start(now)
  tone.stop(now + seconds + 0.05)
}
