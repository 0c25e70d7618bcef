// Matches the page's clock to the speaker's. The speaker's moves in small jumps, which would make
// the traffic judder. So the picture goes by the page's, which is nudged toward the speaker's.
import browser
import ./rules/timeline { from_milliseconds, second }
import ./sound/speaker { Reading }

// What to add to the page's time to get the point on the timeline that's being heard.
var offset = 0

// The page's time when that was last nudged.
var last_nudge = 0

pub fn page_time() -> Int { from_milliseconds(window.performance.now()) }
pub fn heard_at(time_on_page: Int) -> Int { time_on_page + @offset }
pub fn heard_time() -> Int { heard_at(page_time()) }

// While there's no sound, the timeline goes by the page's own clock.
pub fn go_by_page() { @offset = 0 }

pub fn jump_to(reading: Reading) { @offset = reading.offset }

// It nudges at most 25 times a second, however often it's called.
pub fn follow(reading: Reading) {
  now = page_time()
  if now - @last_nudge < second / 25 { return }
  @last_nudge = now
  error = reading.offset - @offset
  @offset += if error.abs() > second / 10 { error } else { error / 8 }
}
