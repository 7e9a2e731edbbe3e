// The whole rule for what opens next. `supply` is the flow that the tap gives, and a zone is given
// by its position in the list of zones.
import ./calendar { Minute }
import ./plan { Flow, Hours }
import ./zone { Zone, demand }

pub type Opening = test(zone: Size) | run(zone: Size, minutes: Int)

// A suspect is tested before anything else. The other zones wait in one line, and that includes the
// blocked ones, since their retests never end, and could otherwise use up short hours every night.
//
// A test needs a clear tap, so nothing opens until the runs under way have finished. But waiting
// for that could waste most of a short night, so runs go on past a blocked zone's retest, which
// gets its chance when the hours next begin, if not before. All-day hours never begin again, so in
// those the runs do wait.
pub fn next_opening(zones: [Zone], hours: Hours, supply: Flow, now: Minute) -> Opening? {
  spec has_ready_suspect = any zone in zones {
    zone.health is :suspect and is_ready(zone, supply, now)
  }

  spec do_retests_count = demand(zones, now) == 0 or hours.from == hours.until

  // A test has the tap to itself, and a retest is first in line.
  claim if result is some(:test(at)) {
    at < zones.size
      and is_ready(zones[at], supply, now)
      and zones[at].health is not :sound
      and demand(zones, now) == 0
      and (zones[at].health is :suspect or has_waited_longest(zones[at], zones, supply, now))
  }

  // Nothing goes ahead of a suspect.
  claim if has_ready_suspect {
    if demand(zones, now) == 0 {
      result is some(:test(at)) and zones[at].health is :suspect
    } else {
      result is none
    }
  }

  // A run fits the tap, and its length suits the zone.
  claim if result is some(:run(at, minutes)) {
    at < zones.size
      and is_ready_for_water(zones[at], supply, now)
      and demand(zones, now) + zones[at].plan.flow <= supply
      and 0 <= minutes <= zones[at].plan.run_minutes()
      and (zones[at].is_thirsty or minutes <= zones[at].top_up.owed)
      and (minutes > 0 or zones[at].ground.minutes_to_fill(zones[at].plan) == 0)
  }

  // A run is first in line, or else it holds nobody up.
  claim if result is some(:run(at, minutes)) {
    (any zone in zones { now + minutes <= zone.run_ends }) or every zone in zones {
      if is_in_line(zone, supply, now, do_retests_count) { zones[at].place() <= zone.place() }
    }
  }

  // Unless a suspect is waiting, nothing opens only if the line is empty or its first has no room.
  claim if result is none and not has_ready_suspect {
    every zone in zones {
      if is_in_line(zone, supply, now, do_retests_count) {
        any first in zones {
          is_ready(first, supply, now) and first.place() <= zone.place() and match first.health {
            :sound => demand(zones, now) + first.plan.flow > supply
            else => demand(zones, now) > 0 and hours.from == hours.until
          }
        }
      }
    }
  }

  spare_flow = supply - demand(zones, now)
  is_clear = spare_flow == supply
  suspect = zones.find_where(zone => zone.health is :suspect and zone.is_due_for_test(supply, now))
  if suspect is some(at) {
    return if is_clear { :test(at) } else { none }
  }

  line = waiting_line(zones, supply, now, with_tests: is_clear or hours.last_all_day())
  first = try line.first()
  if zones[first].health is not :sound {
    return if is_clear { :test(first) } else { none }
  }

  // If the first has to wait for room at the tap, another may go ahead only with a run that ends
  // before the tap is clear anyway, so small zones can't keep a large one waiting.
  minutes_until_clear = (try zones.map(zone => zone.run_ends).max()) - now
  for at in line {
    zone = zones[at]
    if zone.health is not :sound or zone.plan.flow > spare_flow { continue }
    minutes = zone.next_run_minutes()
    if at == first or minutes <= minutes_until_clear { return :run(at, minutes) }
  }

  none
}

// The zones that are ready, beginning with the one whose last turn ended longest ago.
fn waiting_line(zones: [Zone], supply: Flow, now: Minute, with_tests: Bool) -> List<Size> {
  claim every at in result {
    at < zones.size and is_in_line(zones[at], supply, now, with_tests)
  }

  claim every zone in zones {
    if is_in_line(zone, supply, now, with_tests) {
      result.size > 0 and zones[result[0]].place() <= zone.place()
    }
  }

  var line = List<Size>()
  for at, zone in zones {
    invariant every earlier in 0..at {
      if is_in_line(zones[earlier], supply, now, with_tests) { line.has(earlier) }
    }

    if zone.is_due_for_water(supply, now) or (with_tests and zone.is_due_for_test(supply, now)) {
      line.push(at)
    }
  }

  line.sort_by(at => zones[at].place())
  line
}

// ## Terms for claims

// Whether a zone wants the tap, for water or for a test, and could have it if it were free.
pub spec fn is_ready(zone: Zone, supply: Int, now: Int) -> Bool {
  now - zone.run_ends >= zone.plan.soak_minutes()
    and zone.ground.puddle == 0
    and now >= zone.held_until
    and zone.plan.flow <= supply
    and match zone.health {
      :sound => zone.is_thirsty or zone.top_up.owed > 0
      :suspect => true
      :blocked(_) => now - zone.run_ends >= 12 * 60
      :burst(_) => false
    }
}

pub spec fn is_ready_for_water(zone: Zone, supply: Int, now: Int) -> Bool {
  zone.health is :sound and is_ready(zone, supply, now)
}

spec fn is_in_line(zone: Zone, supply: Int, now: Int, with_tests: Bool) -> Bool {
  is_ready(zone, supply, now) and (zone.health is :sound or with_tests)
}

spec fn has_waited_longest(zone: Zone, zones: [Zone], supply: Int, now: Int) -> Bool {
  every other in zones {
    if is_ready(other, supply, now) { zone.place() <= other.place() }
  }
}
