// What's going on, in words.
import ./road { Road }
import ./route { Letter, Route }
import ./signal { last_beat }

pub fn caption_of(road: Road) -> Text {
  match road.phase.bar {
    _ if road.street.is_bare() => "The road is bare. Tap a dash to send for a walnut."
    :waiting => "The traffic is waiting for you."
    :pulling_away | :entering | :crossing =>
      green_caption(road.bars_gone + 1, road.street.green_time.bars)
    :braking => "Amber. The last wheels roll through."
    :pecking_near | :pecking_far => "Red. The crows peck out your pattern."
    :laying => "Red. The crows lay fresh walnuts."
    :revving if road.phase.tick < last_beat => "Red. The engines are revving."
    :revving => "Hop clear!"
  }
}

// Green may have been shortened to less than has already gone by.
fn green_caption(bar: Int, bar_count: Int?) -> Text {
  if bar_count is some(count) and bar <= count {
    "Green, bar {bar} of {count}."
  } else {
    "Green, bar {bar}."
  }
}

// The streets that differ between two routes, apart from the one on show, as in "streets B and D".
pub fn changes_out_of_sight(before: Route, after: Route, on_show: Letter) -> Text? {
  var names = Letter.all
    .filter(letter => letter != on_show and before.street(letter) != after.street(letter))
    .map(letter => "{letter.label}")
  last = try names.pop()
  if names.is_empty() { "street {last}" } else { "streets {names.join(", ")} and {last}" }
}
