// Keeps the timeline going, and gives the picture its frames.
import ./editor
import ./picture/frame { Frame, afterglow }
import ./rules/road { Road }
import ./rules/timeline { Timeline, second }

var timeline = Timeline(Road.waiting(editor.street), 0)

fn microseconds(milliseconds: F64) -> Int { (milliseconds * 1000.0).to_int_clamped() }

pub fn frame_at(page_time: F64) -> Frame {
  Frame.of(@timeline, microseconds(page_time), page_time / 1000.0)
}

// The ticks go on in silence while the traffic waits, so that crows can still bring walnuts.
task idle {
  loop {
    now = microseconds(await Window.next_frame())

    // A hidden tab gets no frames, and there's no need to catch up with those.
    if now > @timeline.newest().end + second {
      @timeline = Timeline(Road.waiting(editor.street), now)
    }

    while @timeline.newest().end <= now + second / 30 { @timeline.extend(editor.street, false) }
    @timeline.forget_before(now - afterglow)
  }
}
