// Keeps the timeline going, books its sounds, and gives the picture its frames.
import browser
import widgets/toasts
import ./editor
import ./picture/frame { Frame, afterglow }
import ./rules/caption { caption_of }
import ./rules/lead { Lead, lead_after, shortest_lead }
import ./rules/road { Road }
import ./rules/route { Leg }
import ./rules/signal { Light }
import ./rules/timeline { Timeline, second }
import ./sound/cues { cues_of, rev_pitch }
import ./sound/speaker { Reading, Speaker }
import ./travel

// A browser may wake a hidden page only once a second.
const lead_while_hidden = 2 * second

var lead: Lead = shortest_lead

// The speaker's time when sound was last booked.
var last_turn = 0

var timeline = Timeline(Road.waiting(editor.street), editor.route.tempo, 0)

// What to add to the page's clock to get the point on the timeline that's being heard.
var clock_offset = 0

// The page's time when that was last nudged.
var last_nudge = 0

// The scene that's being heard.
pub var road = Road.waiting(editor.street)

pub var light = Light.red
pub var caption = ""
pub var is_red_called = false
pub var volume = 85

pub live is_playing = play.running
pub live can_call_red = @light == :green and not @is_red_called

pub fn start_or_stop() {
  if not @is_playing { return play() }
  play.stop()
  Speaker.hush()
}

pub fn call_red() {
  if @can_call_red { @is_red_called = true }
}

// Shows a leg at once, or makes it next if the music is playing.
pub fn go_to(leg: Leg) {
  if not @is_playing { return wait_at_the_line(leg) }

  // The next leg may have been settled since the last report.
  report()
  travel.make_next(leg)
}

pub fn set_staying(is_staying: Bool) {
  report()
  travel.set_staying(is_staying)
}

pub fn set_volume(percent: Int) {
  @volume = percent
  Speaker.set_volume(percent)
}

pub fn frame_at(page_time: F64) -> Frame {
  Frame.of(@timeline, microseconds(page_time) + @clock_offset, page_time / 1000.0)
}

fn microseconds(milliseconds: F64) -> Int { (milliseconds * 1000.0).to_int_clamped() }
fn page_clock() -> Int { microseconds(window.performance.now()) }
fn heard_time() -> Int { page_clock() + @clock_offset }

action play() {
  skip if running

  is_open = await Speaker.open() is :opened
  if is_open and Speaker.clock(page_clock()) is some(start) {
    @timeline = Timeline(Road.starting(editor.street), editor.route.tempo, start.now)
    @clock_offset = start.offset
    @lead = shortest_lead
    @last_turn = start.now
    Speaker.set_volume(@volume)
    while keep_ahead() { await sleep(40ms) }
  }

  Speaker.hush()
  toasts.show("The browser isn't letting the page make sound, so the traffic is waiting.")
}

// The timer's next turn may already be a second away.
task book_ahead_on_hiding {
  run while @is_playing

  loop {
    await Window.wait_for(["visibilitychange"])
    take_extra_turn()
  }
}

// While keys or taps keep coming, a browser that draws slowly runs its frames and no timers.
task book_ahead_on_frames {
  run while @is_playing

  loop {
    _ = await Window.next_frame()
    take_extra_turn()
  }
}

// There's nothing to book until the speaker has opened.
fn take_extra_turn() {
  if @timeline.newest().road.phase.bar != :waiting { _ = keep_ahead() }
}

// Returns false if the speaker has stopped.
fn keep_ahead() -> Bool {
  reading = Speaker.clock(page_clock()) else return false
  follow(reading)
  @lead = lead_after(@lead, reading.now - @last_turn)
  @last_turn = reading.now
  horizon = reading.now + (if Window.is_visible() { @lead } else { lead_while_hidden })
  while @timeline.newest().end <= horizon {
    plan = travel.plan(@timeline.newest().road.next_phase(), @timeline.newest().end)
    @timeline.extend(plan.street, plan.tempo, @is_red_called, coming: plan.coming)
    @timeline.forget_before(heard_time() - afterglow)
    tick = @timeline.newest()

    // After a long freeze, the notes that were missed are left out. The rest keep to the beat.
    if tick.start < reading.now { continue }
    Speaker.play(cues_of(tick), tick.start)
    if rev_pitch(tick) is some(semitones) { Speaker.bend_rev(semitones, tick.start) }
  }

  report()
  true
}

// Tells the controls about the tick that's being heard.
fn report() {
  time = heard_time()
  travel.hear(time)
  @road = @timeline.at(time).road
  @light = @road.phase.light()
  @caption = caption_of(@road)
  if @light != :green { @is_red_called = false }
}

// The speaker's clock moves in small jumps, which would make the traffic judder. So the picture
// goes by the page's clock, which is nudged toward the speaker's, at most 25 times a second.
fn follow(reading: Reading) {
  now = page_clock()
  if now - @last_nudge < second / 25 { return }
  @last_nudge = now
  error = reading.offset - @clock_offset
  @clock_offset += if error.abs() > second / 10 { error } else { error / 8 }
}

// The ticks go on in silence while the traffic waits, so that crows can still bring walnuts.
task idle {
  run while not @is_playing

  wait_at_the_line(travel.journey.leg)
  loop {
    now = microseconds(await Window.next_frame())

    // A hidden tab gets no frames, and there's no need to catch up with those.
    if now > @timeline.newest().end + second { wait_at_the_line(travel.journey.leg) }
    while @timeline.newest().end <= now + second / 30 {
      @timeline.extend(editor.street, editor.route.tempo, false)
    }

    @timeline.forget_before(now - afterglow)
    report()
  }
}

fn wait_at_the_line(leg: Leg) {
  travel.stop_at(leg)
  @timeline = Timeline(Road.waiting(editor.street), editor.route.tempo, page_clock())
  @clock_offset = 0
  report()
}
