// Chooses which zone to open next. `supply` is the flow that the tap gives.
import ./calendar { Minute }
import ./plan { Flow }
import ./zone { Zone, demand }

// `zone` is a position in the list of zones.
pub data Run { zone: Size, minutes: Int }

// Whether a zone wants the tap, for water or for a test, and could have it if it were free.
pub spec fn is_waiting(zone: Zone, supply: Int, now: Int) -> Bool {
  now - zone.run_ends >= zone.plan.soak_minutes()
    and zone.ground.puddle == 0
    and now >= zone.held_until
    and zone.plan.flow <= supply
    and match zone.health {
      :sound => zone.is_thirsty or zone.top_up.owed > 0
      :suspect => true
      :blocked(_) => now - zone.run_ends >= 12 * 60
      :burst(_) => false
    }
}

pub spec fn wants_water(zone: Zone, supply: Int, now: Int) -> Bool {
  zone.health is :sound and is_waiting(zone, supply, now)
}

pub spec fn has_waited_longest(since: Int, zones: [Zone], supply: Int, now: Int) -> Bool {
  every other in zones {
    if is_waiting(other, supply, now) { since <= other.place() }
  }
}

// A suspect is tested before anything else. A blocked zone has to wait its turn, since its retests
// never end, and could otherwise use up short hours every night.
pub fn next_test(zones: [Zone], supply: Flow, now: Minute) -> Size? {
  claim match result {
    some(at) => at < zones.size
      and is_waiting(zones[at], supply, now)
      and zones[at].health is not :sound
      and (zones[at].health is :suspect
        or has_waited_longest(zones[at].place(), zones, supply, now))
    none => every zone in zones {
      if is_waiting(zone, supply, now) and zone.health is not :sound {
        any other in zones {
          wants_water(other, supply, now) and other.place() <= zone.place()
        }
      }
    }
  }

  claim if any zone in zones { zone.health is :suspect and is_waiting(zone, supply, now) } {
    result is some(at) and zones[at].health is :suspect
  }

  suspect = zones.find_where(zone => zone.health is :suspect and zone.is_due_for_test(supply, now))
  if suspect is not none { return suspect }
  if not zones.any(zone => zone.is_due_for_test(supply, now)) { return none }

  first = try zones.find_min_by(zone => {
    is_due = zone.is_due_for_water(supply, now) or zone.is_due_for_test(supply, now)
    (not is_due, zone.place())
  })

  if zones[first].is_due_for_test(supply, now) { first } else { none }
}

// Zones take turns, and the one whose last turn ended longest ago is first. If it has to wait for
// room at the tap, another may go ahead only with a run that ends before the tap is clear anyway,
// so small zones can't keep a large one waiting.
pub fn next_run(zones: [Zone], supply: Flow, now: Minute) -> Run? {
  claim if result is some(run) {
    run.zone < zones.size
      and wants_water(zones[run.zone], supply, now)
      and demand(zones, now) + zones[run.zone].plan.flow <= supply
      and 0 <= run.minutes <= zones[run.zone].plan.run_minutes()
      and (zones[run.zone].is_thirsty or run.minutes <= zones[run.zone].top_up.owed)
      and (run.minutes > 0 or zones[run.zone].ground.minutes_to_fill(zones[run.zone].plan) == 0)
  }

  // It's first in line, or else it holds nobody up.
  claim if result is some(run) {
    (any zone in zones { now + run.minutes <= zone.run_ends }) or every zone in zones {
      if wants_water(zone, supply, now) { zones[run.zone].place() <= zone.place() }
    }
  }

  // Nothing opens only if no zone wants water, or the first that does has no room.
  claim if result is none and any zone in zones { wants_water(zone, supply, now) } {
    any first in zones {
      wants_water(first, supply, now)
        and demand(zones, now) + first.plan.flow > supply
        and every zone in zones {
          if wants_water(zone, supply, now) { first.place() <= zone.place() }
        }
    }
  }

  spare_flow = supply - demand(zones, now)
  minutes_until_clear = (try zones.map(zone => zone.run_ends).max()) - now
  for place, at in waiting_line(zones, supply, now) {
    minutes = zones[at].next_run_minutes()
    if zones[at].plan.flow <= spare_flow and (place == 0 or minutes <= minutes_until_clear) {
      return Run { zone: at, minutes }
    }
  }

  none
}

fn waiting_line(zones: [Zone], supply: Flow, now: Minute) -> List<Size> {
  claim every at in result { at < zones.size and wants_water(zones[at], supply, now) }
  claim every zone in zones {
    if wants_water(zone, supply, now) {
      result.size > 0 and zones[result[0]].place() <= zone.place()
    }
  }

  var line = List<Size>()
  for at, zone in zones {
    invariant every earlier in 0..at {
      if wants_water(zones[earlier], supply, now) { line.has(earlier) }
    }

    if zone.is_due_for_water(supply, now) { line.push(at) }
  }

  line.sort_by(at => zones[at].place())
  line
}
