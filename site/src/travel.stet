// This tab's place on the route, which isn't saved or undone.
import ./keeping
import ./rules/journey { Journey, Plan }
import ./rules/route { Leg, Route }
import ./rules/signal { Phase }

pub var journey = Journey(keeping.load().route())

pub fn reroute(route: Route) { @journey.reroute(route) }
pub fn stop_at(leg: Leg) { @journey.stop_at(leg) }
pub fn make_next(leg: Leg) { @journey.make_next(leg) }
pub fn set_staying(is_staying: Bool) { @journey.set_staying(is_staying) }
pub fn hear(time: Int) { @journey.hear(time) }
pub fn plan(phase: Phase, start: Int) -> Plan { @journey.plan(phase, start) }
