// What the owner says about a garden: its tap, its permitted hours and its zones.
import json { Json }
import ./calendar { TimeOfDay }

// A status report has a line for each zone, and has to fit in a datagram.
pub const max_zones = 64

pub type Flow = Int where 1 <= it <= 1000    // litres a minute
pub type Area = Int where 1 <= it <= 10_000  // square metres
pub type Name = Text where is_name(it), "must be 1 to 24 of a-z, 0-9 and -, and can't be main"

pub type Soil = sand | loam | clay
pub type Slope = flat | gentle | steep
pub type Plants = grass | flowers | vegetables | shrubs

pub data ZonePlan { name: Name, soil: Soil, slope: Slope, plants: Plants, area: Area, flow: Flow }

// The hours may run past midnight. If both times are the same, they last all day.
pub data Hours { from: TimeOfDay, until: TimeOfDay }

pub data Plan { tap_flow: Flow, hours: Hours, zones: List<ZonePlan> }

// In a command, "main" stands for the main valve.
fn is_name(text: Str) -> Bool {
  1 <= text.size <= 24
    and text != "main"
    and text.bytes.all(byte => byte is 'a'..='z' | '0'..='9' | '-')
}

// ## The garden file

data HoursFile { from: Text, until: Text }
data PlanFile is Json { tap_flow: Flow, hours: HoursFile, zones: List<ZonePlan> }

pub data InvalidPlan { reason: Text }

pub fn parse(contents: [u8]) -> Plan fails InvalidPlan {
  PlanFile { tap_flow, hours, zones } = json.decode_strict<PlanFile>(contents) catch e {
    fail InvalidPlan { reason: "{e}" }
  }

  if not (1 <= zones.size <= max_zones) {
    fail InvalidPlan { reason: "a garden has 1 to {max_zones} zones" }
  }

  for zone in zones {
    if zones.count(other => other.name == zone.name) > 1 {
      fail InvalidPlan { reason: "two zones are called {zone.name}" }
    }

    if zone.flow > tap_flow {
      fail InvalidPlan { reason: "{zone.name} needs more than the tap can supply" }
    }
  }

  Plan { tap_flow, hours: Hours { from: time_in(hours.from), until: time_in(hours.until) }, zones }
}

fn time_in(text: Str) -> TimeOfDay fails InvalidPlan {
  calendar.parse_time(text) else fail InvalidPlan { reason: "{text} isn't a time such as 06:30" }
}
