// The game's sounds, which are all made from plain tones. The froth climbs a scale as it builds,
// so a pour can be timed by ear.
import browser
import ./rules/news { News }
import ./saved

// A tone slides from one pitch to another, in hertz, as it fades. Times are in seconds.
data Tone { voice: Voice, from: F64, to: F64, length: F64, volume: F64, delay: F64 = 0.0 }
type Voice = pure | soft | harsh

// A browser allows sound only after a click or a key press, so this is made for the first tone.
var audio: AudioContext? = none

// Tones are queued up to a second or so ahead. They all play through this, so they can be dropped.
var outlet: GainNode? = none

pub fn play(news: News) {
  if @audio is none and window.supports("AudioContext") { @audio = AudioContext() }
  context = @audio else return

  // A finger counts as a press only when it lifts, so on a phone the first hold is silent.
  if context.state == :suspended {
    if news is not :poured(_) { return }
    wake(context)
  }

  output = @outlet else open_outlet(context)
  for tone in tones(news) { sound_tone(context, tone, output) }
}

fn open_outlet(context: AudioContext) -> GainNode {
  output = GainNode(context)
  output.connect(context.destination)
  @outlet = output
  output
}

// Drops the tones that are playing or queued. This keeps the context, since a phone might not let
// a new one sound until a finger had lifted.
pub fn clear() {
  if @outlet.take() is some(output) { output.disconnect() }
}

action wake(context: AudioContext) {
  overlap if running

  _ = await context.resume() catch BrowserError(_) { return }
}

task fall_silent {
  run while not saved.settings.has_sound

  clear()
  context = @audio.take() else return
  _ = await context.close() catch BrowserError(_) { return }
}

fn tones(news: News) -> List<Tone> {
  match news {
    :frothed(size) => [bubble(pitch(size), 0.0)]
    :rattled => [Tone { voice: :harsh, from: 1250.0, to: 700.0, length: 0.04, volume: 0.05 }]
    :blew_off => [Tone { voice: :harsh, from: 190.0, to: 30.0, length: 0.7, volume: 0.22 }]
    :poured(size) => [
      Tone {
        voice: :soft,
        from: pitch(size),
        to: 70.0,
        length: 0.2 + 0.03 * F64(size),
        volume: 0.2,
      },
    ]
    :overtook(_) => [Tone { voice: :soft, from: 220.0, to: 990.0, length: 0.3, volume: 0.18 }]
    :filled(_) => [chime(784.0, 0.3), chime(1175.0, 0.42)]
    :landed(:bowl(_), turn) => [bubble(pitch(8 + turn), 0.3 + 0.05 * F64(turn))]
    :landed(:moat(_), turn) => [bubble(130.0, 0.5 + 0.05 * F64(turn))]
    :landed(:library(_), 0) => [
      Tone { voice: :harsh, from: 150.0, to: 80.0, length: 0.5, volume: 0.14, delay: 0.4 },
    ]
    :landed(_, _) => []
  }
}

// Each step is a whole tone higher.
fn pitch(step: Int) -> F64 { 175.0 * (F64(step) / 6.0).exp2() }

fn bubble(from: F64, delay: F64) -> Tone {
  Tone { voice: :pure, from, to: from * 1.4, length: 0.1, volume: 0.12, delay }
}

fn chime(from: F64, delay: F64) -> Tone {
  Tone { voice: :soft, from, to: from, length: 0.6, volume: 0.12, delay }
}

fn sound_tone(context: AudioContext, tone: Tone, output: GainNode) {
  start = context.current_time + tone.delay
  end = start + tone.length
  source = match tone.voice {
    :pure => OscillatorNode(context, type: :sine)
    :soft => OscillatorNode(context, type: :triangle)
    :harsh => OscillatorNode(context, type: :sawtooth)
  }

  source.frequency.set_value_at_time(tone.from, start)
  source.frequency.exponential_ramp_to_value_at_time(tone.to, end)
  volume = GainNode(context)
  volume.gain.set_value_at_time(tone.volume, start)
  volume.gain.exponential_ramp_to_value_at_time(0.001, end)
  source.connect(volume)
  volume.connect(output)
  source.start(start)
  source.stop(end)
}
