// The mixing desk, in Web Audio.
import browser
import ./cues { Cue }
import ./instruments { Sound, rainfall, street_echo }
import ./synthesis { sample_rate }

pub type Desk {
  pub readonly context: AudioContext,
  recordings: List<AudioBuffer>,
  rain: AudioBuffer,
  echo: AudioNode,
  mix: AudioNode,
  volume: GainNode,
  channel: Channel? = none,
}

// Each run of the music has a channel of its own. Closing it silences whatever was booked ahead.
data Channel {
  dry: GainNode,
  wet: GainNode,
  rain: AudioBufferSourceNode,
  latest_rev: AudioBufferSourceNode? = none,
  // Cues that are alike share these. The browser works on every node that's connected, even if its
  // sound is yet to come, and with too many it falls behind.
  faders: Map<Text, GainNode> = Map(),
  panners: Map<Text, StereoPannerNode> = Map(),
}

// Noise sounds wide if each ear has its own.
const ear_seeds = [1_234_567, 7_654_321]

pub fn Desk.new() -> Desk {
  context = AudioContext(sample_rate: sample_rate)
  echo = ConvolverNode(context, buffer: recording(ear_seeds.map(street_echo)))
  mix = DynamicsCompressorNode(
    context,
    threshold: -9,
    knee: 8,
    ratio: 6,
    attack: 0.003,
    release: 0.12,
  )

  // It's silent until it has been told how loud to be.
  volume = GainNode(context, gain: 0)
  echo
    .connect(mix)
    .connect(GainNode(context, gain: 0.4))
    .connect(limiter(context))
    .connect(volume)
    .connect(context.destination)
  Desk {
    context,
    recordings: Sound.all.map(sound => recording([sound.samples()])),
    rain: recording(ear_seeds.map(rainfall)),
    echo,
    mix,
    volume,
  }
}

// Rounds off any peak that gets past the compressor, so that even a full street can't clip.
fn limiter(context: AudioContext) -> WaveShaperNode {
  curve = List.filled_by(1001, i => F32((F64(i - 500) / 250.0).tanh()))
  WaveShaperNode(context, curve: curve)
}

fn recording(channels: [List<F32>]) -> AudioBuffer {
  buffer = AudioBuffer(
    length: channels[0].size,
    number_of_channels: channels.size,
    sample_rate: sample_rate,
  )
  for number, samples in channels { buffer.copy_to_channel(samples, number) }
  buffer
}

pub fn Desk.open_channel(edit self) {
  @close_channel()

  // The loop leaves out the fade at the recording's end.
  rain =
    AudioBufferSourceNode(@context, buffer: @rain, loop_value: true, loop_end: 0.9 * @rain.duration)
  channel = Channel { dry: GainNode(@context), wet: GainNode(@context), rain }
  rain.connect(GainNode(@context, gain: 0.06)).connect(channel.dry)
  rain.start()
  channel.dry.connect(@mix)
  channel.wet.connect(@echo)
  @channel = channel
}

pub fn Desk.close_channel(edit self) {
  channel = @channel.take() else return
  for fader in [channel.dry, channel.wet] { @glide(fader, 0.0) }
  channel.rain.stop(@context.current_time + 0.2)
}

// Loudness is heard as about the square root of the gain.
pub fn Desk.set_volume(self, share: F64) { @glide(@volume, share * share) }

fn Desk.glide(self, fader: GainNode, gain: F64) {
  fader.gain.set_target_at_time(gain, @context.current_time, 0.02)
}

pub fn Desk.play(edit self, cue: Cue, seconds: F64) {
  edit channel = @channel else return
  source = AudioBufferSourceNode(
    @context,
    buffer: @recordings[Int(cue.sound)],
    playback_rate: speed_for(cue.semitones),
  )
  source.connect(channel.fader_for(cue))
  source.start(seconds)
  if cue.sound == :rev { channel.latest_rev = source }
}

pub fn Desk.bend_rev(self, semitones: F64, seconds: F64) {
  rev = @channel?.latest_rev else return
  rev.playback_rate.set_value_at_time(speed_for(semitones), seconds)
}

fn speed_for(semitones: F64) -> F64 { (semitones / 12.0).exp2() }

fn Channel.fader_for(edit self, cue: Cue) -> GainNode {
  key = "{cue.sound.name} {cue.pan} {cue.force}"
  if @faders.get(key) is some(found) { return found }
  fader = GainNode(@dry.context, gain: cue.sound.level * cue.force)
  fader.connect(@panner_for(cue))
  @faders[key] = fader
  fader
}

fn Channel.panner_for(edit self, cue: Cue) -> StereoPannerNode {
  key = "{cue.sound.name} {cue.pan}"
  if @panners.get(key) is some(found) { return found }
  panner = StereoPannerNode(@dry.context, pan: cue.pan)
  panner.connect(@dry)
  panner.connect(GainNode(@dry.context, gain: cue.sound.wetness)).connect(@wet)
  @panners[key] = panner
  panner
}
