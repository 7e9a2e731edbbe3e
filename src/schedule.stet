// Chooses which zone to open next.
import ./calendar { Minute }
import ./plan { Flow }
import ./zone { Zone, demand }

// `zone` is a position in the list of zones.
pub data Run { zone: Size, minutes: Int }

// A suspect is tested before anything else. A blocked zone has to wait its turn, since its retests
// never end, and could otherwise use up short hours every night.
pub fn next_test(zones: [Zone], now: Minute) -> Size? {
  suspect = zones.find_where(zone => zone.health is :suspect and zone.is_due_for_test(now))
  if suspect is not none { return suspect }
  if not zones.any(zone => zone.is_due_for_test(now)) { return none }

  first = try zones.find_min_by(zone => {
    is_due = zone.is_due_for_water(now) or zone.is_due_for_test(now)
    if is_due { zone.run_ends } else { now }
  })

  if zones[first].is_due_for_test(now) { first } else { none }
}

// Zones take turns, and the one whose last run ended longest ago is first. If it has to wait for
// room at the tap, another may go ahead only with a run that ends before the tap is clear anyway,
// so small zones can't keep a large one waiting.
pub fn next_run(zones: [Zone], tap_flow: Flow, now: Minute) -> Run? {
  claim if result is some(run) {
    run.zone < zones.size
      and zones[run.zone].is_due_for_water(now)
      and demand(zones, now) + zones[run.zone].plan.flow <= tap_flow
      and 0 <= run.minutes <= zones[run.zone].plan.run_minutes()
  }

  spare_flow = tap_flow - demand(zones, now)
  minutes_until_clear = (try zones.map(zone => zone.run_ends).max()) - now
  for place, at in waiting_line(zones, now) {
    minutes = zones[at].next_run_minutes()
    if zones[at].plan.flow <= spare_flow and (place == 0 or minutes <= minutes_until_clear) {
      return Run { zone: at, minutes }
    }
  }

  none
}

fn waiting_line(zones: [Zone], now: Minute) -> List<Size> {
  claim every at in result { at < zones.size and zones[at].is_due_for_water(now) }

  var line = List<Size>()
  for at, zone in zones {
    if zone.is_due_for_water(now) { line.push(at) }
  }

  line.sort_by(at => zones[at].run_ends)
  line
}
