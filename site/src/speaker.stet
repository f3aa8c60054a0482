// Plays the mix, with one sine wave for each tone. There are no effects and no other sounds.
import browser
import ./chord { in_hertz }
import ./mix { Tone, full_scale }

// A change is eased over about this many seconds, since a sudden one would click.
const pitch_easing = 0.012
const level_easing = 0.06
const fade_seconds = 0.5

type Channel { tone: Tone, wave: OscillatorNode, level: GainNode, side: StereoPannerNode }

pub type Speaker { context: AudioContext, master: GainNode, channels: Map<Int, Channel> = Map() }

// A browser allows this only during a click or a key press. It's none where there's no Web Audio.
pub fn Speaker.open() -> Speaker? {
  if not window.supports("AudioContext") { return none }

  context = AudioContext()
  master = GainNode(context, gain: 0.0)
  master.connect(context.destination)
  Speaker { context, master }
}

pub fn Speaker.resume(self) { await @context.resume() }

// The volume runs from 0 to 1.
pub fn Speaker.set_volume(self, volume: F64) {
  @master.gain.set_target_at_time(volume * volume, @context.current_time, level_easing)
}

// Whether this fish has a channel, which was last set to the pitch and loudness of its tone.
spec fn Speaker.is_playing(self, id: Int, tones: [Tone]) -> Bool {
  @channels.get(id) is some(channel) and any tone in tones {
    tone.fish == id and channel.tone.pitch == tone.pitch and channel.tone.loudness == tone.loudness
  }
}

// Makes these the only tones that sound.
pub fn Speaker.play(edit self, tones: [Tone]) {
  claim every id, _ in @channels { tones.any(tone => tone.fish == id) }
  claim every tone in tones { @is_playing(tone.fish, tones) }

  now = @context.current_time
  for id, channel in @channels {
    if not tones.any(tone => tone.fish == id) { channel.fade_out(now) }
  }

  @channels.retain((id, _) => tones.any(tone => tone.fish == id))
  for at, tone in tones {
    invariant every id, _ in @channels { tones.any(wanted => wanted.fish == id) }
    invariant every done in tones[..at] { @is_playing(done.fish, tones) }

    if not @channels.has(tone.fish) { @channels[tone.fish] = @start(tone) }
    if edit @channels.get(tone.fish) is some(channel) { channel.follow(tone, now) }
  }
}

// A channel starts silent, and fades in as it follows its tone.
fn Speaker.start(self, tone: Tone) -> Channel {
  wave = OscillatorNode(@context, frequency: in_hertz(tone.pitch), type: :sine)
  level = GainNode(@context, gain: 0.0)
  side = StereoPannerNode(@context, pan: tone.pan)
  wave.connect(level)
  level.connect(side)
  side.connect(@master)
  wave.start(@context.current_time)
  Channel { tone: Tone { ..tone, loudness: 0 }, wave, level, side }
}

// Only what has changed is sent, so that the browser's queues of changes stay short.
fn Channel.follow(edit self, tone: Tone, now: F64) {
  if tone.pitch != @tone.pitch {
    @wave.frequency.set_target_at_time(in_hertz(tone.pitch), now, pitch_easing)
    @tone.pitch = tone.pitch
  }

  if tone.loudness != @tone.loudness {
    @level.gain.set_target_at_time(F64(tone.loudness) / F64(full_scale), now, level_easing)
    @tone.loudness = tone.loudness
  }

  if (tone.pan - @tone.pan).abs() > 0.02 {
    @side.pan.set_target_at_time(tone.pan, now, level_easing)
    @tone.pan = tone.pan
  }
}

fn Channel.fade_out(self, now: F64) {
  @level.gain.set_target_at_time(0.0, now, level_easing)
  @wave.stop(now + fade_seconds)
}
