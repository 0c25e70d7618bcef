// One dash of one lane: the walnut that's really there, and its crow. A tap only says what's
// wanted, and the spot catches up with that a tick at a time.
import ./crows { Errand, away, over_dash, settled }
import ./vehicles { Axle }

pub type Walnut = absent | falling | whole | cracked | eaten

// What a spot's crow is told to do.
pub type Order =
  | clear     // Leave, with the dash bare.
  | supply    // Drop a walnut from the air, unless there's one already.
  | stand_by  // Settle beside the bare dash, ready to lay a new street's walnut.
  | put_down  // Lay it.

// `last_errand` is where the crow is as the tick begins, and `errand` is where it is as it ends.
pub type Spot {
  pub readonly walnut: Walnut,
  pub readonly last_errand: Errand,
  pub readonly errand: Errand,
}
  // This is all that `no_crow_is_hit` asks of a crow.
  claim (@errand - @last_errand).abs() <= 1

pub fn Spot.bare() -> Spot { Spot { walnut: :absent, last_errand: away, errand: away } }

pub fn Spot.laid() -> Spot {
  Spot { walnut: :whole, last_errand: settled, errand: settled }
}

pub fn Spot.has_walnut(self) -> Bool { @walnut is :whole | :cracked | :eaten }
pub fn Spot.has_crow(self) -> Bool { @last_errand != away or @errand != away }
pub fn Spot.is_tended(self) -> Bool { @has_walnut() and @last_errand == settled }

// Moves on to the next tick. A crow hovers until there's a gap, so that it misses the roofs.
pub fn Spot.advance(edit self, order: Order, is_gap: Bool) {
  claim @last_errand == old @errand
  claim if order is :clear | :stand_by { not @has_walnut() }
  claim if order == :put_down or (order == :supply and (old self).has_walnut()) { @has_walnut() }

  // A tap is answered. Each tick with a gap brings the walnut nearer, and no tick sets it back.
  claim if order == :supply and not @has_walnut() {
    0 < @ticks_to_land() <= (old self).ticks_to_land() - (if is_gap { 1 } else { 0 })
  }

  @walnut = match @walnut {
    _ if order is :clear | :stand_by => :absent
    _ if order == :put_down => :whole
    :absent if @errand == over_dash and is_gap => :falling
    :falling => :whole
    else => @walnut
  }

  goal = match order {
    :clear => away
    :supply if not @has_walnut() => over_dash
    else => settled
  }

  @last_errand = @errand
  @errand += (goal - @errand).clamp(-1, 1)
}

// The crow has to reach the dash and let go, and then the walnut falls for a tick.
spec fn Spot.ticks_to_land(self) -> Int {
  if @walnut == :falling { 1 } else { (@errand - over_dash).abs() + 2 }
}

// What can happen to a walnut that's on the road. A crack says which axle made it.
pub type Touch = crack(axle: Axle) | peck | lay

pub fn Spot.receive(edit self, touch: Touch) {
  claim @has_walnut() == (old self).has_walnut()
  claim @last_errand == old @last_errand and @errand == old @errand

  if not @has_walnut() { return }
  @walnut = match touch {
    :crack(_) => :cracked
    :peck => :eaten
    :lay => :whole
  }
}
