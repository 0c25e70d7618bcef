// Where one tab is on the route, and where it goes next.
//
// Ticks are decided before they're heard, and a turn has to suit both. Choices and edits go by what
// is being heard, so `hear` settles the next leg and puts it on show. The road has to know sooner,
// and `plan` tells it.
import ./crows { muster_time }
import ./route { Leg, Route }
import ./signal { Phase, settle_time, start_of_second_bar, start_of_third_bar, turn_time }
import ./street { Street }
import ./units { Tempo }

// How far the next turn has got. Times are the timeline's.
type Turn = open | settling(at: Int) | settled(leg: Leg) | booked(leg: Leg, at: Int)

pub type Journey {
  pub readonly route: Route,
  // The leg on show.
  pub readonly leg: Leg,
  // The leg that was last tapped, until a red is settled to lead there.
  pub readonly tapped: Leg? = none,
  pub readonly is_staying: Bool = false,
  turn: Turn = :open,
}
  claim @route.legs.has(@leg)
  claim if @tapped is some(leg) { @route.legs.has(leg) }
  claim if @turn is :settled(leg) | :booked(leg, _) { @route.legs.has(leg) }

pub fn Journey.new(take route: Route) -> Journey {
  claim result.route == old route and result.leg == (old route).legs[0]

  Journey { leg: route.legs[0], route }
}

pub fn Journey.street(self) -> Street { @route.street_of(@leg) }

fn Journey.settled_leg(self) -> Leg? {
  if @turn is :settled(leg) | :booked(leg, _) { leg } else { none }
}

// Where the next turn leads, as things stand.
pub fn Journey.next_leg(self) -> Leg {
  claim @route.legs.has(result)
  claim if @settled_leg() is some(leg) { result == leg }
  claim if @settled_leg() is none {
    every i, leg in @route.legs {
      follower = @route.legs[(i + 1) % @route.legs.size]
      if leg == @leg {
        result == (@tapped else if @is_staying { leg } else { follower })
      }
    }
  }

  if (@settled_leg() else @tapped) is some(leg) { return leg }
  if @is_staying { return @leg }
  @route.legs[(@route.place_of(@leg) + 1) % @route.legs.size]
}

// A choice never changes a leg that's settled, and so counts for the red after.
pub fn Journey.make_next(edit self, leg: Leg) {
  claim identical(
    self,
    if @route.legs.has(leg) { Journey { ..old self, tapped: leg } } else { old self },
  )

  if @route.legs.has(leg) { @tapped = leg }
}

pub fn Journey.set_staying(edit self, is_staying: Bool) {
  claim identical(self, Journey { ..old self, is_staying })

  @is_staying = is_staying
}

// Stands at this leg with the traffic stopped.
pub fn Journey.stop_at(edit self, leg: Leg) {
  claim @leg == if @route.legs.has(leg) { leg } else { old @leg }
  claim @route == old @route and @is_staying == old @is_staying

  if @route.legs.has(leg) { @leg = leg }
  @tapped = none
  @turn = :open
}

// Takes in any change to the route.
pub fn Journey.reroute(edit self, take route: Route) {
  spec before = old self
  claim @route == old route and @is_staying == before.is_staying
  claim @leg == heir_of(before.leg, before.route, @route)
  claim @settled_leg() == before.settled_leg().map(leg => heir_of(leg, before.route, @route))

  @leg = heir_of(@leg, @route, route)
  @turn = match @turn {
    :settled(leg) => :settled(heir_of(leg, @route, route))
    :booked(leg, at) => :booked(heir_of(leg, @route, route), at)
    :open | :settling(_) => @turn
  }

  if @tapped is some(leg) and not route.legs.has(leg) { @tapped = none }
  @route = route
}

// The leg itself if it's still there, or else the nearest of its followers that is.
fn heir_of(leg: Leg, before: Route, after: Route) -> Leg {
  require before.legs.has(leg)
  claim after.legs.has(result)
  claim if after.legs.has(leg) { result == leg }
  claim every i, it in before.legs {
    follower = before.legs[(i + 1) % before.legs.size]
    if it == leg and not after.legs.has(leg) and after.legs.has(follower) { result == follower }
  }

  place = before.place_of(leg)
  for ahead in 0..before.legs.size {
    heir = before.legs[(place + ahead) % before.legs.size]
    if after.legs.has(heir) { return heir }
  }

  after.legs[0]
}

// Catches up with the time that's being heard.
pub fn Journey.hear(edit self, time: Int) {
  spec before = old self
  claim @route == before.route
  claim @leg == if before.turn is :booked(leg, at) and at <= time { leg } else { before.leg }

  // It's settled just when its time is heard, on the leg that was marked as next.
  claim if before.turn is :settling(at) {
    @settled_leg() == if at <= time { some(before.next_leg()) } else { none }
  }

  claim if before.turn is :open | :settled(_) { identical(self, before) }

  match @turn {
    :settling(at) if at <= time => @settle()
    :booked(_, at) if at <= time => @arrive()
    else => {}
  }
}

fn Journey.settle(edit self) {
  if @turn is not :settling(_) { return }
  @turn = :settled(@next_leg())
  @tapped = none
}

fn Journey.arrive(edit self) {
  :booked(leg, _) = @turn else return
  @leg = leg
  @turn = :open
}

// What `Timeline.extend` needs to know of the route.
pub data Plan { street: Street, tempo: Tempo, coming: Street? = none }

// Plans the tick that has this phase and this start. It's asked about every tick, in order.
pub fn Journey.plan(edit self, phase: Phase, start: Int) -> Plan {
  spec before = old self
  spec now = phase.red_clock()
  claim @route == before.route and @is_staying == before.is_staying

  // Red's second bar starts the settling, the muster ends it, and the third bar books the turn.
  claim if now == start_of_second_bar { @turn == :settling(start) } else { @leg == before.leg }
  claim if now == muster_time and before.turn is :settling(_) {
    @turn == :settled(before.next_leg())
  }

  claim if now == start_of_third_bar and before.turn is :settled(leg) {
    @turn == :booked(leg, start)
  }

  claim if now != start_of_second_bar and now != muster_time and now != start_of_third_bar {
    identical(self, before)
  }

  claim result.tempo == @route.tempo

  // The road has the leg on show until the turn is booked, and is told of any other that's settled.
  claim result.street == @route.street_of(if @turn is :booked(leg, _) { leg } else { @leg })
  claim result.coming
    == if @turn is :settled(leg) and leg.letter != @leg.letter {
      @route.street(leg.letter)
    } else {
      none
    }

  clock = phase.red_clock()
  if clock == settle_time {
    // After a freeze, the last turn may have gone by unheard.
    @arrive()
    @turn = :settling(start)
  }

  // Where ticks are decided a long way ahead, the crows can't wait for the bar to be heard.
  if clock == muster_time { @settle() }
  if clock == turn_time and @turn is :settled(leg) { @turn = :booked(leg, start) }
  tempo = @route.tempo
  match @turn {
    :booked(leg, _) => Plan { street: @route.street_of(leg), tempo }
    :settled(leg) if leg.letter != @leg.letter => Plan {
      street: @street(),
      tempo,
      coming: @route.street_of(leg),
    }
    else => Plan { street: @street(), tempo }
  }
}
