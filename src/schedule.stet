// Chooses which zone to open next.
import ./calendar { Minute }
import ./plan { Flow }
import ./zone { Zone, demand }

// `zone` is a position in the list of zones.
pub data Run { zone: Size, minutes: Int }

// Zones take turns, and the one whose last run ended longest ago is first. If it has to wait for
// room at the tap, another may go ahead only with a run that ends before the tap is clear anyway,
// so small zones can't keep a large one waiting.
pub fn next_run(zones: [Zone], tap_flow: Flow, now: Minute) -> Run? {
  claim if result is some(run) {
    run.zone < zones.size
      and zones[run.zone].is_due_for_water(now)
      and demand(zones, now) + zones[run.zone].plan.flow <= tap_flow
      and 0 <= run.minutes <= zones[run.zone].plan.run_minutes()
  }

  spare_flow = tap_flow - demand(zones, now)
  minutes_until_clear = (try zones.map(zone => zone.run_ends).max()) - now
  for place, at in waiting_line(zones, now) {
    minutes = zones[at].next_run_minutes()
    if zones[at].plan.flow <= spare_flow and (place == 0 or minutes <= minutes_until_clear) {
      return Run { zone: at, minutes }
    }
  }

  none
}

fn waiting_line(zones: [Zone], now: Minute) -> List<Size> {
  claim every at in result { at < zones.size and zones[at].is_due_for_water(now) }

  var line = List<Size>()
  for at, zone in zones {
    if zone.is_due_for_water(now) { line.push(at) }
  }

  line.sort_by(at => zones[at].run_ends)
  line
}
