// Keeps the timeline ahead of the clock, and books its sounds. Each time that the page gets to do
// so is a round.
import ./clocks
import ./editor
import ./picture/frame { afterglow }
import ./rules/lead { Lead, lead_after, shortest_lead }
import ./rules/road { Road }
import ./rules/timeline { Timeline, second }
import ./sound/cues { cues_of, rev_pitch }
import ./sound/speaker { Speaker }
import ./travel

// A browser may wake a hidden page only once a second.
const lead_while_hidden = 2 * second

pub var timeline = Timeline(Road.waiting(editor.street), editor.route.tempo, 0)

var lead: Lead = shortest_lead

// The speaker's time at the last round.
var last_round = 0

// Here and in `book_round`, `now` is the speaker's time.
pub fn start_music(now: Int) {
  @timeline = Timeline(Road.starting(editor.street), editor.route.tempo, now)
  @lead = shortest_lead
  @last_round = now
}

pub fn book_round(now: Int, is_red_called: Bool) {
  @lead = lead_after(@lead, now - @last_round)
  @last_round = now
  horizon = now + (if Window.is_visible() { @lead } else { lead_while_hidden })
  while @timeline.newest().end <= horizon {
    plan = travel.plan(@timeline.newest().road.next_phase(), @timeline.newest().end)
    @timeline.extend(plan.street, plan.tempo, is_red_called, coming: plan.coming)
    @timeline.forget_before(clocks.heard_time() - afterglow)
    tick = @timeline.newest()

    // After a long freeze, the notes that were missed are left out. The rest keep to the beat.
    if tick.start < now { continue }
    Speaker.play(cues_of(tick), tick.start)
    if rev_pitch(tick) is some(semitones) { Speaker.bend_rev(semitones, tick.start) }
  }
}

// Here and in `extend_silence`, `now` is the page's time.
pub fn start_silence(now: Int) {
  @timeline = Timeline(Road.waiting(editor.street), editor.route.tempo, now)
}

pub fn extend_silence(now: Int) {
  while @timeline.newest().end <= now + second / 30 {
    @timeline.extend(editor.street, editor.route.tempo, false)
  }

  @timeline.forget_before(now - afterglow)
}
