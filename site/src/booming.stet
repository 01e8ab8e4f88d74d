// The sound of a dancing ground: three low notes, like air blown across a bottle.
import browser
import icons { Icon }

var is_on = false

// A browser allows sound only after a click, so this is made when the sound is first turned on.
var audio: AudioContext? = none

fn toggle() {
  if @audio is none and window.supports("AudioContext") { @audio = AudioContext() }
  @is_on = not @is_on
}

// Each note's start and length in seconds, and its pitch as a share of the last one's.
const notes = [(0.0, 0.4, 0.9), (0.45, 0.3, 0.95), (0.8, 1.2, 1.0)]

fn boom() {
  context = @audio else return
  pitch = 275.0 + F64(Random.below(50))
  loudness = 0.04 + 0.01 * F64(Random.below(8))
  for (delay, length, share) in notes {
    start = context.current_time + delay
    tone = OscillatorNode(context, frequency: pitch * share)
    volume = GainNode(context, gain: 0.0)
    volume.gain.set_value_at_time(0.0, start)
    volume.gain.linear_ramp_to_value_at_time(loudness, start + length * 0.4)
    volume.gain.linear_ramp_to_value_at_time(0.0, start + length)
    tone.connect(volume)
    volume.connect(context.destination)
    tone.start(start)
    tone.stop(start + length)
  }
}

// The more birds there are, the more often one booms.
pub view ListenButton(birds: Size) {
  task chorus {
    run while @is_on and birds > 0
    restart on birds

    loop {
      if Window.is_visible() { boom() }
      await sleep(Duration.from_ms(300 + Random.below(12_000) / birds))
    }
  }

  <button class="listen small" aria-pressed={@is_on} on.click={toggle()}>
    if @is_on { <Icon name={icons.volume_2}/> } else { <Icon name={icons.volume_x}/> }
    "Listen"
  </button>
}
