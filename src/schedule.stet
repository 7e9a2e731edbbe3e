// Chooses which zone to open next.
import ./calendar { Minute }
import ./plan { Flow }
import ./zone { Zone, demand }

// `zone` is a position in the list of zones.
pub data Run { zone: Size, minutes: Int }

// Whether a zone wants the tap, for water or for a test.
pub spec fn is_waiting(zone: Zone, now: Int) -> Bool {
  now - zone.run_ends >= zone.plan.soak_minutes()
    and zone.ground.puddle == 0
    and now >= zone.held_until
    and match zone.health {
      :sound => zone.is_thirsty or zone.top_up.owed > 0
      :suspect => true
      :blocked(_) => now - zone.run_ends >= 12 * 60
      :burst(_) => false
    }
}

spec fn wants_water(zone: Zone, now: Int) -> Bool {
  zone.health is :sound and is_waiting(zone, now)
}

pub spec fn has_waited_longest(since: Int, zones: [Zone], now: Int) -> Bool {
  every other in zones {
    if is_waiting(other, now) { since <= other.place() }
  }
}

// A suspect is tested before anything else. A blocked zone has to wait its turn, since its retests
// never end, and could otherwise use up short hours every night.
pub fn next_test(zones: [Zone], now: Minute) -> Size? {
  claim match result {
    some(at) => at < zones.size
      and is_waiting(zones[at], now)
      and zones[at].health is not :sound
      and (zones[at].health is :suspect or has_waited_longest(zones[at].place(), zones, now))
    none => every zone in zones {
      if is_waiting(zone, now) and zone.health is not :sound {
        any other in zones { wants_water(other, now) and other.place() <= zone.place() }
      }
    }
  }

  suspect = zones.find_where(zone => zone.health is :suspect and zone.is_due_for_test(now))
  if suspect is not none { return suspect }
  if not zones.any(zone => zone.is_due_for_test(now)) { return none }

  first = try zones.find_min_by(zone => {
    is_due = zone.is_due_for_water(now) or zone.is_due_for_test(now)
    (not is_due, zone.place())
  })

  if zones[first].is_due_for_test(now) { first } else { none }
}

// Zones take turns, and the one whose last turn ended longest ago is first. If it has to wait for
// room at the tap, another may go ahead only with a run that ends before the tap is clear anyway,
// so small zones can't keep a large one waiting.
pub fn next_run(zones: [Zone], tap_flow: Flow, now: Minute) -> Run? {
  claim if result is some(run) {
    run.zone < zones.size
      and wants_water(zones[run.zone], now)
      and demand(zones, now) + zones[run.zone].plan.flow <= tap_flow
      and 0 <= run.minutes <= zones[run.zone].plan.run_minutes()
      and (zones[run.zone].is_thirsty or run.minutes <= zones[run.zone].top_up.owed)
      and (run.minutes > 0 or zones[run.zone].ground.minutes_to_fill(zones[run.zone].plan) == 0)
  }

  // It's first in line, or else it holds nobody up.
  claim if result is some(run) {
    (any zone in zones { now + run.minutes <= zone.run_ends }) or every zone in zones {
      if wants_water(zone, now) { zones[run.zone].place() <= zone.place() }
    }
  }

  // Nothing opens only if no zone wants water, or one that does has no room.
  claim if result is none and any zone in zones { wants_water(zone, now) } {
    any zone in zones {
      wants_water(zone, now) and demand(zones, now) + zone.plan.flow > tap_flow
    }
  }

  spare_flow = tap_flow - demand(zones, now)
  minutes_until_clear = (try zones.map(zone => zone.run_ends).max()) - now
  for place, at in waiting_line(zones, now) {
    minutes = zones[at].next_run_minutes()
    if zones[at].plan.flow <= spare_flow and (place == 0 or minutes <= minutes_until_clear) {
      return Run { zone: at, minutes }
    }
  }

  none
}

fn waiting_line(zones: [Zone], now: Minute) -> List<Size> {
  claim every at in result { at < zones.size and wants_water(zones[at], now) }
  claim every zone in zones {
    if wants_water(zone, now) { result.size > 0 and zones[result[0]].place() <= zone.place() }
  }

  var line = List<Size>()
  for at, zone in zones {
    invariant every earlier in 0..at {
      if wants_water(zones[earlier], now) { line.has(earlier) }
    }

    if zone.is_due_for_water(now) { line.push(at) }
  }

  line.sort_by(at => zones[at].place())
  line
}
