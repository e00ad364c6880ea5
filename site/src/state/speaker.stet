// The page's way to make a sound. It's a port so that tests can hear what's played.
import browser
import ../rules/echoes { Trace }
import ../rules/sound { sample_rate, samples_of }

pub port Speaker {
  // This stops whatever was playing.
  play(trace: Trace)
  stop()
}

pub data WebAudio {}

pub WebAudio is Speaker {
  fn play(self, trace: Trace) { start_playing(trace) }
  fn stop(self) { stop_playing() }
}

// A browser allows sound only after a click or a key press, so this is made for the first knock.
var audio: AudioContext? = none
var playing: AudioBufferSourceNode? = none

fn start_playing(trace: Trace) {
  if @audio is none and window.supports("AudioContext") { @audio = AudioContext() }
  context = @audio else return
  if context.state != :running { wake(context) }

  samples = samples_of(trace)
  buffer = AudioBuffer(length: samples.size, sample_rate: sample_rate)
  buffer.copy_to_channel(samples, 0)

  stop_playing()
  source = AudioBufferSourceNode(context, buffer: buffer)
  source.connect(context.destination)
  source.start()
  @playing = source
}

fn stop_playing() {
  if @playing.take() is some(source) { source.stop() }
}

// A phone suspends the sound for a call, or when its screen locks.
action wake(context: AudioContext) {
  restart if running

  // If the browser refuses, the trace still shows the knock, and the next one asks again.
  await context.resume() catch _ { return }
}
