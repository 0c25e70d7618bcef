// The way out to the loudspeaker. It's a port so that tests can listen, and can set its clock.
import browser
import ../rules/timeline { from_seconds, second }
import ./cues { Cue }
import ./desk { Desk }

// `now` is the speaker's time. Adding `offset` to the page's time gives the speaker's time for
// what's being heard, which is earlier, since sound takes a while to get out of the device.
pub data Reading { now: Int, offset: Int }

pub port Speaker {
  open() within 5s -> opened | refused

  // It's none if the sound has been taken away, as by a phone call.
  clock(page_time: Int) -> Reading?
  play(cues: [Cue], at: Int)

  // Changes the pitch, and so the speed, of a rev that has begun.
  bend_rev(semitones: F64, at: Int)
  set_volume(percent: Int)
  hush()
}

pub data WebSpeaker {}

// A browser only allows sound after a press, so this is made for the first one.
var desk: Desk? = none

pub WebSpeaker is Speaker {
  fn open(self) -> Speaker.open {
    if speaker.desk is none and window.supports("AudioContext") { speaker.desk = Desk() }
    if edit speaker.desk is some(desk) { desk.open_channel() }
    context = speaker.desk?.context else return :refused
    await context.resume() catch _ { return :refused }
    :opened
  }

  fn clock(self, page_time: Int) -> Reading? {
    context = try speaker.desk?.context
    if context.state != :running { return none }
    latency = if context.supports("outputLatency") { context.output_latency } else { 0.0 }
    now = from_seconds(context.current_time)
    Reading { now, offset: now - from_seconds(context.base_latency + latency) - page_time }
  }

  fn play(self, cues: [Cue], at: Int) {
    if edit speaker.desk is some(desk) {
      for cue in cues { desk.play(cue, F64(at) / F64(second)) }
    }
  }

  fn bend_rev(self, semitones: F64, at: Int) {
    if speaker.desk is some(desk) { desk.bend_rev(semitones, F64(at) / F64(second)) }
  }

  fn set_volume(self, percent: Int) {
    if speaker.desk is some(desk) { desk.set_volume(F64(percent) / 100.0) }
  }

  fn hush(self) {
    if edit speaker.desk is some(desk) { desk.close_channel() }
  }
}
