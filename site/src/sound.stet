// Taps, thumps and a piano, all made by oscillators. Nothing needs sound to be solved.
import browser
import storage
import ./rules/footprints { Footprint }

live muted = storage.slot("muted", false)
pub live is_on = not @muted.value

pub fn toggle() { @muted.set(@is_on) }

// A browser allows sound only after a click or a key press, so this is made for the first note.
var audio: AudioContext? = none

// A tone glides between two pitches, in hertz, as it dies away. Times are in seconds.
data Tone { wave: OscillatorType, from: F64, to: F64, length: F64, volume: F64 }

const teacher_tap = Tone { wave: :triangle, from: 2600.0, to: 1100.0, length: 0.05, volume: 0.16 }
const pupil_tap = Tone { wave: :triangle, from: 1700.0, to: 500.0, length: 0.06, volume: 0.22 }
const tiptoe = Tone { wave: :sine, from: 3000.0, to: 2800.0, length: 0.08, volume: 0.07 }
const scrape = Tone { wave: :sawtooth, from: 150.0, to: 70.0, length: 0.22, volume: 0.08 }
const slide = Tone { wave: :sine, from: 420.0, to: 760.0, length: 0.16, volume: 0.08 }
const creak = Tone { wave: :sawtooth, from: 290.0, to: 430.0, length: 0.2, volume: 0.04 }
const thud = Tone { wave: :sine, from: 150.0, to: 40.0, length: 0.35, volume: 0.7 }
const yowl = Tone { wave: :sawtooth, from: 1050.0, to: 520.0, length: 0.7, volume: 0.07 }

fn play(tone: Tone, delay: F64 = 0.0) {
  if not @is_on { return }
  if @audio is none and window.supports("AudioContext") { @audio = AudioContext() }
  context = @audio else return
  start = context.current_time + delay
  end = start + tone.length

  oscillator = OscillatorNode(context, type: tone.wave)
  oscillator.frequency.set_value_at_time(tone.from, start)
  oscillator.frequency.exponential_ramp_to_value_at_time(tone.to, end)
  loudness = GainNode(context)
  loudness.gain.set_value_at_time(tone.volume, start)
  loudness.gain.exponential_ramp_to_value_at_time(0.001, end)
  oscillator.connect(loudness)
  loudness.connect(context.destination)
  oscillator.start(start)
  oscillator.stop(end)
}

pub fn teacher_step(print: Footprint) {
  play(teacher_tap)
  if print.cues.is_creaky { play(creak) }
}

pub fn pupil_step(print: Footprint) {
  if not print.slips.has(:tiptoe) { play(pupil_tap) }
  if print.cues.is_creaky { play(creak) }
  for slip in print.slips {
    match slip {
      :tiptoe => play(tiptoe)
      :drag => play(scrape)
      :double_tap => play(pupil_tap, delay: 0.09)
      :swerve_left | :swerve_right => play(slide)
    }
  }
}

pub fn thump() {
  play(thud)
  play(yowl, delay: 0.15)
}

// A key is a number of semitones above middle C.
fn piano(key: Int, delay: F64) {
  pitch = 261.63 * (F64(key) / 12.0).exp2()
  play(Tone { wave: :triangle, from: pitch, to: pitch, length: 0.5, volume: 0.12 }, delay: delay)
}

pub fn fanfare() {
  for index, key in [7, 12, 16, 19, 24] { piano(key, F64(index) * 0.09) }
}

// One bar of Madame Zizi's rag has two beats, and four swung notes.
data Bar { bass: Int, tune: List<Int> }

const rag: List<Bar> = [
  Bar { bass: -12, tune: [7, 9, 12, 16] },
  Bar { bass: -12, tune: [15, 16, 12] },
  Bar { bass: -15, tune: [9, 13, 16, 19] },
  Bar { bass: -15, tune: [21, 19, 16] },
  Bar { bass: -10, tune: [18, 14, 12, 9] },
  Bar { bass: -17, tune: [11, 14, 17, 15] },
  Bar { bass: -12, tune: [16, 12, 12] },
  Bar { bass: -17, tune: [] },
]

// Plays for as long as it's awaited. A bar lasts a second, as the dancers' kicks do.
pub fn play_rag() {
  loop {
    for bar in rag {
      piano(bar.bass, 0.0)
      piano(bar.bass + 7, 0.5)
      for index, delay in [0.0, 0.33, 0.5, 0.83] {
        play(teacher_tap, delay: delay)
        if bar.tune.get(index) is some(key) { piano(key, delay) }
      }

      await sleep(1s)
    }
  }
}
