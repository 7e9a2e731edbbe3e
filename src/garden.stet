// The simulation, which joins the controller to the made-up world around it.
import random
import ./alerts { Alerts }
import ./controller { Controller }
import ./meter { Reading }
import ./orders { Order }
import ./plan { Plan }
import ./plumbing { Plumbing }
import ./refusal { Refusal }
import ./weather { Weather }

pub data Garden { controller: Controller, plumbing: Plumbing, seed: Int }

pub fn Garden.new(plan: Plan, seed: Int) -> Garden {
  Garden { controller: Controller.new(plan), plumbing: Plumbing.new(plan.zones.size), seed }
}

pub fn Garden.zone_called(self, name: Str) -> Size {
  @controller.zones.find_where(zone => zone.plan.name == name) else fail Refusal.no_such_zone
}

// Whether the order is in force for the zones that it names, and the others are as they were. A
// `tap` names none, but closes those that it leaves no room for.
pub spec fn Garden.obeys(self, before: Garden, order: Order) -> Bool {
  flow = if order is :tap(ordered) { ordered } else { before.controller.ordered_flow }
  @controller.ordered_flow == flow
    and @controller.zones.size == before.controller.zones.size
    and every at, zone in before.controller.zones {
      expected = if before.is_named(at, order) {
        zone.under(order, before.controller.now)
      } else {
        zone
      }

      @controller.zones[at] == expected
        or (order is :tap(_) and @controller.has_crowded_out(at, zone))
    }
}

spec fn Garden.is_named(self, at: Int, order: Order) -> Bool {
  match order {
    :hold(orders.every_zone, _) => true
    :tap(_) => false
    :water(name, _) | :hold(name, _) | :keep(name, _) =>
      @controller.zones.find_where(zone => zone.plan.name == name) is some(named) and named == at
  }
}

pub fn Garden.carry_out(edit self, order: Order) {
  claim if succeeds { @obeys(old self, order) }

  match order {
    :water(zone, minutes) => @controller.water(@zone_called(zone), minutes)
    :hold(orders.every_zone, until) => for at in 0..@controller.zones.size {
      invariant every other, zone in old @controller.zones {
        @controller.zones[other]
          == if other < at { zone.under(order, @controller.now) } else { zone }
      }

      @controller.hold(at, until)
    }
    :hold(zone, until) => @controller.hold(@zone_called(zone), until)
    :keep(zone, level) => @controller.keep(@zone_called(zone), level)
    :tap(flow) => @controller.set_tap(flow)
  }
}

pub fn Garden.reading(self) -> Reading {
  // The weather has the seed's positive streams.
  var rng = random.stream(@seed, -@controller.now)
  @plumbing.reading(@controller, rng.between(-meter.max_error, meter.max_error))
}

pub fn Garden.weather(self) -> Weather { weather.at(@seed, @controller.now) }

pub fn Garden.pass_minute(edit self, edit alerts: Alerts) {
  @controller.tick(@reading(), @weather(), edit alerts)
}
