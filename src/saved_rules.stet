// What no saved change may do to a garden, whether it's one command or a month of minutes. The
// controller's claims are about its own methods, so they can't stop other code from replacing it.
import ./alerts { Alerts }
import ./controller { Controller }
import ./plan { main_valve_name }

// The garden is the same one, its clock hasn't gone back, and no zone's last run is forgotten.
pub fn carries_on(before: Controller, after: Controller) -> Bool {
  after.tap_flow == before.tap_flow
    and after.hours == before.hours
    and after.now >= before.now
    and after.zones.size == before.zones.size
    and every at, zone in before.zones {
      after.zones[at].plan == zone.plan
        and after.zones[at].run_ends >= min(zone.run_ends, before.now)
    }
}

// A burst ends only with a reset that's in the alerts, and the zone then has to be tested.
pub fn keeps_bursts_off(before: Controller, after: Controller, reset: Text?) -> Bool {
  after.zones.size == before.zones.size and every at, zone in before.zones {
    zone.health is not :burst(_)
      or after.zones[at].health == zone.health
      or (after.zones[at].health is :suspect and reset is some(name) and name == zone.plan.name)
  }
}

pub fn keeps_main_shut(before: Controller, after: Controller, reset: Text?) -> Bool {
  before.main_valve is :open
    or after.main_valve == before.main_valve
    or (after.main_valve is :open and reset is some(name) and name == main_valve_name)
}

pub fn keeps_orders(before: Controller, after: Controller) -> Bool {
  after.ordered_flow == before.ordered_flow
    and after.zones.size == before.zones.size
    and every at, zone in before.zones { after.zones[at].keeps_orders_of(zone) }
}

// Whatever has been shut off keeps the number of an alert that names it.
pub fn reports_shut_offs(before: Controller, after: Controller, seen: Int, alerts: Alerts) -> Bool {
  is_main_reported = after.main_valve == before.main_valve or match after.main_valve {
    :open => true
    :shut(number) => seen < number and alerts.told_of_leak(number)
  }

  is_main_reported and after.zones.size == before.zones.size and every at, zone in after.zones {
    zone.health == before.zones[at].health or match zone.health {
      :sound | :suspect => true
      :burst(number) => seen < number and alerts.told_of_fault(number, zone.plan.name, :burst)
      :blocked(number) => seen < number and alerts.told_of_fault(number, zone.plan.name, :blocked)
    }
  }
}
