// The pot's noises, which are made from plain tones.
import browser
import ./pot/bubble { Pop }
import ./pot/pot { Events }

// A boil has far more bubbles than an ear can tell apart, so noises keep this many seconds apart.
const least_gap = 0.035

// A lid rings at pitches that aren't in tune with each other.
const lid_pitches = [410.0, 1130.0, 1790.0, 2930.0]

pub var is_on = false

// A browser allows sound only after a click or a key press, so this is made when it's turned on.
var audio: AudioContext? = none
var last_noise = 0.0

pub fn turn(wanted: Bool) {
  if @audio is none and window.supports("AudioContext") { @audio = AudioContext() }
  @is_on = wanted
}

pub fn play(events: Events) {
  if not @is_on { return }
  context = @audio else return

  if events.has_clanked {
    detuning = 1.0 + F64(Random.below(60)) / 1000.0
    for pitch in lid_pitches { tone(context, pitch * detuning, 1.0, 0.05, 0.16) }
  }

  pop = events.pops.first() else return
  if context.current_time - @last_noise < least_gap { return }
  @last_noise = context.current_time
  play_pop(context, pop)
}

// A collapse is the tick that makes a kettle sing. A burst is a gulp, and a larger bubble's is
// deeper.
fn play_pop(context: AudioContext, pop: Pop) {
  match pop.ending {
    :collapsed => tone(context, 2400.0 + F64(Random.below(1600)), 0.8, 0.02, 0.02)
    :burst => tone(context, (1700.0 + F64(Random.below(1400))) / pop.radius, 1.9, 0.06, 0.08)
  }
}

// The pitch is multiplied by `glide` as the tone dies away.
fn tone(context: AudioContext, pitch: F64, glide: F64, loudness: F64, seconds: F64) {
  (start, end) = (context.current_time, context.current_time + seconds)
  wave = OscillatorNode(context)
  wave.frequency.set_value_at_time(pitch, start)
  wave.frequency.exponential_ramp_to_value_at_time(pitch * glide, end)

  volume = GainNode(context)
  volume.gain.set_value_at_time(loudness, start)
  volume.gain.exponential_ramp_to_value_at_time(0.001, end)
  wave.connect(volume)
  volume.connect(context.destination)
  wave.start(start)
  wave.stop(end)
}
