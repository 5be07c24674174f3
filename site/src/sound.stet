// All of the sound is made on the spot. A bass note marks each quarter turn, so the spin is the
// tempo, and a catch can be heard to change it.
import browser
import storage
import ./rules/flight { Shutting, Verdict }
import ./rules/rig { Aim }

// Pitches are in semitones from the A below middle C.
const bass_line = [-12, -5, 0, -5, -16, -9, -4, -9, -9, -2, 3, -2, -14, -7, -2, -7]
const chimes = [12, 15, 19, 22, 24, 27, 31]

pub live is_muted = storage.slot("muted", false)

// A browser only allows sound after a click or a key press, so this is made for the first note.
var audio: AudioContext? = none

pub fn toggle() { @is_muted.set(not @is_muted.value) }

// The beat gains a sour edge while the spin is over the limit.
pub fn beat(quarter_turns: Int, is_too_fast: Bool) {
  pitch = bass_line[quarter_turns.floor_mod(bass_line.size)]
  note(pitch, 1.3, volume: 0.16)
  if is_too_fast { note(pitch + 18, 0.2, volume: 0.03) }
}

pub fn opening() { note(-5, 0.3, volume: 0.06, slide: 14) }
pub fn piece_inside() { note(24, 0.09, volume: 0.07) }
pub fn countdown() { note(31, 0.05, volume: 0.05) }

// A richer catch rings further up the scale.
pub fn cinch(shutting: Shutting) {
  note(0, 0.2, slide: -18)
  value = shutting.after.load.value - shutting.before.load.value
  for step in 0..min(value.ceil_div(110), chimes.size) {
    note(chimes[step], 0.5, delay: 0.06 * F64(step))
  }
}

// A thump, and a whistle that falls for Brake and rises for Spin up.
pub fn throw(aim: Aim) {
  note(-12, 0.15, volume: 0.2, slide: -12)
  note(12, 0.4, volume: 0.08, slide: -12 * aim.sign)
}

pub fn verdict(outcome: Verdict) {
  tune = if outcome == :taken { [3, 7, 10, 15] } else { [3, 2, 1, -6] }
  for step, pitch in tune { note(pitch, 0.9, delay: 0.18 * F64(step)) }
}

fn hertz(pitch: Int) -> F64 { 220.0 * (F64(pitch) / 12.0).exp2() }

fn note(pitch: Int, seconds: F64, volume: F64 = 0.12, delay: F64 = 0.0, slide: Int = 0) {
  if @is_muted.value { return }
  if @audio is none and window.supports("AudioContext") { @audio = AudioContext() }
  context = @audio else return

  start = context.current_time + delay
  tone = OscillatorNode(context, type: :triangle)
  tone.frequency.set_value_at_time(hertz(pitch), start)
  tone.frequency.exponential_ramp_to_value_at_time(hertz(pitch + slide), start + seconds)
  loudness = GainNode(context, gain: 0)
  loudness.gain.set_value_at_time(0, start)
  loudness.gain.linear_ramp_to_value_at_time(volume, start + 0.01)
  loudness.gain.exponential_ramp_to_value_at_time(0.001, start + seconds)
  tone.connect(loudness)
  loudness.connect(context.destination)
  tone.start(start)
  tone.stop(start + seconds)
}
