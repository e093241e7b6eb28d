// The only code that touches Web Audio. Page tests put a fake speaker in its place.
import browser
import random
import ../rules/voice { Voice }
import ./ears { Ears }
import ./melody { Phrase }
import ./program { Program }
import ./throat

pub port Speaker {
  // Starts a program in place of whatever was playing. Returns false if there's no way to play it.
  play(program: Program) -> Bool
  stop()

  // The seconds of the program that have reached the listener.
  elapsed() -> F64
}

const headroom_seconds = 0.08
const echo_seconds = 0.6
const echo_gain = 0.2

// The limiter goes by the louder ear, so it bites harder on a voice that's off to one side. It lets
// go sooner then, or the deepest voices would lose over 1 dB for their place.
const release_seconds = 0.25
const lopsided_release_seconds = 0.1

// Everything that's played goes through the square, which adds its echo.
type Square { context: AudioContext, input: GainNode, limiter: DynamicsCompressorNode }
type Playback { started_at: F64, fader: GainNode, sources: List<AudioBufferSourceNode> }

// A browser allows sound only after a click or a key press, so this is made for the first program.
var square: Square? = none
var playback: Playback? = none

pub data WebSpeaker {}

pub WebSpeaker is Speaker {
  fn play(self, program: Program) -> Bool {
    fade_out()
    start(program)
  }

  fn stop(self) { fade_out() }

  fn elapsed(self) -> F64 { seconds_heard() }
}

fn start(program: Program) -> Bool {
  // Every program asks for suspended sound to be resumed, and not just the first.
  claim not result or wake called

  if @square is none and window.supports("AudioContext") { @square = build_square() }
  Square { context, input, limiter } = @square else return false
  wake(context)
  is_lopsided = program.cues.any(cue => ears.gains(program.placement, cue.vendor).is_lopsided())
  limiter.release.value = if is_lopsided { lopsided_release_seconds } else { release_seconds }

  // Singing takes a moment, so it's all done before the clock is read.
  var buffers = Map<(Voice, Phrase), AudioBuffer>()
  for cue in program.cues {
    if not buffers.has((cue.voice, cue.phrase)) {
      buffers[(cue.voice, cue.phrase)] = sung(cue.voice, cue.phrase)
    }
  }

  started_at = context.current_time + headroom_seconds
  fader = GainNode(context)
  fader.connect(input)
  both_ears = ChannelMergerNode(context, number_of_inputs: 2)
  both_ears.connect(fader)
  sources = program.cues.map(cue => {
    source = AudioBufferSourceNode(context, buffer: buffers.get((cue.voice, cue.phrase)))
    Ears { left, right } = ears.gains(program.placement, cue.vendor)
    for channel, share in [left, right] {
      volume = GainNode(context, gain: cue.gain * share)
      source.connect(volume)
      volume.connect(both_ears, output: 0, input: channel)
    }

    source.start(started_at + cue.start - program.start)
    source
  })

  @playback = Playback { started_at, fader, sources }
  true
}

// A phone suspends sound for a call or a locked screen, and leaves it to the page to resume.
action wake(context: AudioContext) {
  restart if running

  await context.resume()
}

// Stopping at once would click.
fn fade_out() {
  Playback { fader, sources, .. } = @playback.take() else return
  now = fader.context.current_time
  fader.gain.set_target_at_time(0.0, now, 0.015)
  for source in sources { source.stop(now + 0.1) }
}

fn seconds_heard() -> F64 {
  (some(Square { context, .. }), some(current)) = (@square, @playback) else return 0.0

  // Wireless headphones lag by a good part of a second, which not every browser reports.
  lag = if context.supports("outputLatency") { context.output_latency } else { 0.0 }
  context.current_time - lag - current.started_at
}

fn sung(voice: Voice, phrase: Phrase) -> AudioBuffer {
  samples = throat.sing(voice, phrase)
  buffer = AudioBuffer(length: samples.size, sample_rate: throat.sample_rate)
  buffer.copy_to_channel(samples, 0)
  buffer
}

fn build_square() -> Square {
  context = AudioContext()
  input = GainNode(context)
  walls = ConvolverNode(context, buffer: echo(context.sample_rate))
  distance = GainNode(context, gain: echo_gain)

  // Five voices could clip if their peaks happened to meet.
  limiter = DynamicsCompressorNode(context, threshold: -8, knee: 4, ratio: 20, attack: 0.002)
  input.connect(limiter)
  input.connect(walls)
  walls.connect(distance)
  distance.connect(limiter)
  limiter.connect(context.destination)
  Square { context, input, limiter }
}

// What a clap would sound like in the square: noise that dies away, different in each ear.
fn echo(sample_rate: F64) -> AudioBuffer {
  length = (echo_seconds * sample_rate).to_int_clamped(low: 1)
  buffer = AudioBuffer(length: length, number_of_channels: 2, sample_rate: sample_rate)
  var rng = random.new(1)
  for ear in 0..2 {
    noise = List.filled_by(length, at => F32(rng.normal() * (-7.0 * F64(at) / F64(length)).exp()))
    buffer.copy_to_channel(noise, ear)
  }

  buffer
}
