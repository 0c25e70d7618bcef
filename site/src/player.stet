// Starts and stops the music, and tells the controls and the picture what's being heard.
import widgets/toasts
import ./booking
import ./clocks
import ./editor
import ./picture/frame { Frame }
import ./rules/caption { caption_of }
import ./rules/road { Road }
import ./rules/route { Leg }
import ./rules/timeline { from_milliseconds, second }
import ./sound/speaker { Speaker }
import ./travel

// The scene that's being heard.
pub var road = Road.waiting(editor.street)

pub var is_red_called = false
pub var volume = 85

// The speaker opens a little after each start, and there's nothing to book until it has.
var has_speaker_opened = false

pub live is_playing = play.running
live is_booking = @is_playing and @has_speaker_opened
pub live light = @road.phase.light()
pub live caption = caption_of(@road)
pub live can_call_red = @light == :green and not @is_red_called

pub fn start_or_stop() {
  if not @is_playing { return play() }
  play.stop()
  Speaker.hush()
}

pub fn call_red() {
  if @can_call_red { @is_red_called = true }
}

// Shows a leg at once, or makes it next if the music is playing.
pub fn go_to(leg: Leg) {
  if not @is_playing { return wait_at_the_line(leg) }

  // The next leg may have been settled since the last report.
  report()
  travel.make_next(leg)
}

pub fn set_staying(is_staying: Bool) {
  report()
  travel.set_staying(is_staying)
}

pub fn set_volume(percent: Int) {
  @volume = percent
  Speaker.set_volume(percent)
}

pub fn frame_at(milliseconds: F64) -> Frame {
  time = clocks.heard_at(from_milliseconds(milliseconds))
  Frame.of(booking.timeline, time, milliseconds / 1000.0)
}

action play() {
  skip if running

  @has_speaker_opened = false
  is_open = await Speaker.open() is :opened
  if is_open and Speaker.clock(clocks.page_time()) is some(start) {
    @has_speaker_opened = true
    booking.start_music(start.now)
    clocks.jump_to(start)
    Speaker.set_volume(@volume)
    while play_round() { await sleep(40ms) }
  }

  Speaker.hush()
  toasts.show("The browser isn't letting the page make sound, so the traffic is waiting.")
}

// The timer's next round may already be a second away.
task book_ahead_on_hiding {
  run while @is_booking

  loop {
    await Window.wait_for(["visibilitychange"])
    _ = play_round()
  }
}

// While keys or taps keep coming, a browser that draws slowly runs its frames and no timers.
task book_ahead_on_frames {
  run while @is_booking

  loop {
    _ = await Window.next_frame()
    _ = play_round()
  }
}

// Returns false if the speaker has stopped.
fn play_round() -> Bool {
  reading = Speaker.clock(clocks.page_time()) else return false
  clocks.follow(reading)
  booking.book_round(reading.now, @is_red_called)
  report()
  true
}

// Tells the controls about the tick that's being heard.
fn report() {
  time = clocks.heard_time()
  travel.hear(time)
  @road = booking.timeline.at(time).road
  if @light != :green { @is_red_called = false }
}

// The ticks go on in silence while the traffic waits, so that crows can still bring walnuts.
task idle {
  run while not @is_playing

  wait_at_the_line(travel.journey.leg)
  loop {
    now = from_milliseconds(await Window.next_frame())

    // A hidden tab gets no frames, and there's no need to catch up with those.
    if now > booking.timeline.newest().end + second { wait_at_the_line(travel.journey.leg) }
    booking.extend_silence(now)
    report()
  }
}

fn wait_at_the_line(leg: Leg) {
  travel.stop_at(leg)
  booking.start_silence(clocks.page_time())
  clocks.go_by_page()
  report()
}
