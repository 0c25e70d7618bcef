// How far ahead of the speaker the sound is booked. A note is missed if the next round of booking
// takes longer than that to come, and an edit isn't heard any sooner. So it's short while the page
// is quick, and stretches when it's slow.
import ./timeline { second }

pub const shortest_lead = second / 4
const longest_lead = second

pub type Lead = Int where shortest_lead <= it <= longest_lead

pub fn lead_after(lead: Lead, round_length: Int) -> Lead {
  // There's room for the next round to be three times as slow, up to a second.
  claim result >= min(3 * round_length, 1_000_000)

  // Quick rounds bring it back down to a quarter of a second, within three seconds.
  claim if round_length <= 80_000 { 4 * result <= max(4 * lead - round_length, 1_000_000) }

  max(3 * round_length, lead - round_length.ceil_div(4)).clamp(shortest_lead, longest_lead)
}
