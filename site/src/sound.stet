// Clanks and snips, which are made on the spot from a few tones.
import browser
import storage
import ./picture/timing { time_between }
import ./rules/scrap { prize_value }
import ./session

live muting = storage.slot("is_muted", false)
pub live is_muted = @muting.value

// This is a port so that a test can listen.
pub port Speaker {
  play(wave: OscillatorType, from_pitch: F64, to_pitch: F64, seconds: F64, loudness: F64)
}

var audio: AudioContext? = none

pub fn toggle() { @muting.set(not @is_muted) }

// A browser allows sound only after a click or a key press, so each of those calls this.
pub fn wake() {
  if @audio is none and window.supports("AudioContext") { @audio = AudioContext() }
}

// This stops with the show, so a move that's undone makes no more noise. So too, every wait
// is a share of the show's length.
task accompany {
  run while session.show is not none and not @is_muted
  restart on session.show

  show = session.show else return
  length = session.time_for(show)
  if show.move is :snip(_) {
    await sleep(time_between(0.0, timing.snaps, length))
    clank(1500.0, 0.12)
  } else if show.is_refusal() {
    await sleep(time_between(0.0, timing.groans, length))
    clank(190.0, 0.2)
    Speaker.play(:sawtooth, 75.0, 48.0, 0.6, 0.08)
  } else {
    await sleep(time_between(0.0, timing.grips, length))
    clank(190.0, 0.3)
    Speaker.play(:triangle, 70.0, 130.0, 1.3, 0.1)
    await sleep(time_between(timing.grips, timing.thuds, length))
    clank(120.0, 0.5)
    if show.game.gain(show.move) >= prize_value {
      await ring_bell(time_between(0.0, timing.bell_gap, length))
    }
  }
}

fn ring_bell(gap: Duration) {
  for _ in 0..2 {
    await sleep(gap)
    Speaker.play(:sine, 2090.0, 2090.0, 0.7, 0.06)
    Speaker.play(:sine, 2810.0, 2810.0, 0.5, 0.03)
  }
}

// Overtones that aren't whole multiples of the pitch sound like metal.
fn clank(pitch: F64, seconds: F64) {
  for ratio in [1.0, 1.47, 2.09, 3.37] {
    Speaker.play(:square, pitch * ratio, pitch * ratio * 0.96, seconds / ratio.sqrt(), 0.025)
  }
}

pub data WebAudio {}

pub WebAudio is Speaker {
  fn play(self, wave: OscillatorType, from_pitch: F64, to_pitch: F64, seconds: F64, loudness: F64) {
    context = sound.audio else return
    (start, end) = (context.current_time, context.current_time + seconds)
    oscillator = OscillatorNode(context, type: wave)
    oscillator.frequency.set_value_at_time(from_pitch, start)
    oscillator.frequency.exponential_ramp_to_value_at_time(to_pitch, end)
    volume = GainNode(context)
    volume.gain.set_value_at_time(loudness, start)
    volume.gain.exponential_ramp_to_value_at_time(0.001, end)
    oscillator.connect(volume)
    volume.connect(context.destination)
    oscillator.start(start)
    oscillator.stop(end)
  }
}
