// What the owner says about a garden: its tap, its permitted hours and its zones.
import json { Json }
import ./calendar { TimeOfDay }

// A status report has a line for each zone, and has to fit in a datagram.
pub const max_zones = 64

// What commands and alerts call the main valve, so no zone can be called this.
pub const main_valve_name = "main"

pub type Flow = Int where 1 <= it <= 1000    // litres a minute
pub type Area = Int where 1 <= it <= 10_000  // square metres
pub type Name = Text where is_name(it), "must be 1 to 24 of a-z, 0-9 and -, and can't be main"

// A depth of water, in nanometres, so that a minute's evaporation is still a whole number. A litre
// on a square metre is a millimetre deep.
pub type Depth = Int where 0 <= it <= 1_000_000_000_000
pub const millimetre = 1_000_000

// `intake` is the depth that soaks in each minute. `retention` is the part of the soil's depth that
// can be water for the roots, in percent.
pub table Soil | intake: Depth | retention: Int {
  sand         | 330_000       | 7
  loam         | 170_000       | 17
  clay         | 70_000        | 19
}

// Water that lies deeper than `max_puddle` runs off.
pub table Slope | max_puddle: Depth {
  flat          | 6_000_000
  gentle        | 4_000_000
  steep         | 2_000_000
}

// The plants use `thirst` percent of what open water would lose, and want watering when their soil
// is less than `refill_below` percent full.
pub table Plants | roots_mm: Int | thirst: Int | refill_below: Int {
  grass          | 150           | 80          | 50
  flowers        | 200           | 90          | 55
  vegetables     | 300           | 100         | 60
  shrubs         | 500           | 50          | 40
}

pub data ZonePlan { name: Name, soil: Soil, slope: Slope, plants: Plants, area: Area, flow: Flow }
  where flow * millimetre / area <= soil.intake + slope.max_puddle,
    "has so much flow for its area that a minute's water would run off"

// The hours may run past midnight. If both times are the same, they last all day.
pub data Hours { from: TimeOfDay, until: TimeOfDay }

pub data Plan { tap_flow: Flow, hours: Hours, zones: List<ZonePlan> }
  where every zone in zones { zone.flow <= tap_flow }

pub fn Hours.permit(self, time: TimeOfDay) -> Bool {
  if @from < @until { @from <= time < @until } else { time >= @from or time < @until }
}

pub fn Hours.last_all_day(self) -> Bool { @from == @until }

// How many of these minutes come before the hours end, counting from a time that's in the hours.
pub fn Hours.room_for(self, start: TimeOfDay, minutes: Int) -> Int {
  if @last_all_day() { return minutes }
  min(minutes, (@until - start).floor_mod(calendar.minutes_per_day))
}

fn is_name(text: Str) -> Bool {
  1 <= text.size <= 24
    and text != main_valve_name
    and text.bytes.all(byte => byte is 'a'..='z' | '0'..='9' | '-')
}

// ## Runs and soaks

const longest_run = 30
const shortest_soak = 10

// The depth that the zone's sprinklers put down each minute.
pub fn ZonePlan.sprinkle(self) -> Depth { @flow * millimetre / @area }

// The depth that its soil can keep for the roots.
pub fn ZonePlan.capacity(self) -> Depth { @plants.roots_mm * millimetre * @soil.retention / 100 }

// How much deeper the puddle gets in each minute of a run.
fn ZonePlan.puddle_growth(self) -> Depth { max(@sprinkle() - @soil.intake, 0) }

// The most minutes that the zone can run before water would run off.
pub fn ZonePlan.run_minutes(self) -> Int {
  claim 1 <= result <= 30
  claim result * (@sprinkle() - @soil.intake) <= @slope.max_puddle

  growth = @puddle_growth()
  if growth == 0 { longest_run } else { min(@slope.max_puddle / growth, longest_run) }
}

pub proof fn shorter_run_fits(zone: ZonePlan, minutes: Int) {
  require 0 <= minutes <= zone.run_minutes()
  claim minutes * (zone.sprinkle() - zone.soil.intake) <= zone.slope.max_puddle
}

// The minutes that a whole run's puddle takes to soak in.
pub fn ZonePlan.soak_minutes(self) -> Int {
  claim result >= 10
  claim (@run_minutes() + result) * @soil.intake >= @run_minutes() * @sprinkle()

  max((@run_minutes() * @puddle_growth()).ceil_div(@soil.intake), shortest_soak)
}

// ## The garden file

data HoursFile { from: Text, until: Text }
data PlanFile is Json { tap_flow: Flow, hours: HoursFile, zones: List<ZonePlan> }

pub data InvalidPlan { reason: Text }

pub fn parse(contents: [u8]) -> Plan fails InvalidPlan {
  // An alert and a reset know a zone only by its name.
  claim if succeeds {
    every zone in result.zones { result.zones.count(other => other.name == zone.name) <= 1 }
  }

  PlanFile { tap_flow, hours, zones } = json.decode_strict<PlanFile>(contents) catch e {
    fail InvalidPlan { reason: "{e}" }
  }

  if not (1 <= zones.size <= max_zones) {
    fail InvalidPlan { reason: "a garden has 1 to {max_zones} zones" }
  }

  for zone in zones {
    if zones.count(other => other.name == zone.name) > 1 {
      fail InvalidPlan { reason: "two zones are called {zone.name}" }
    }

    if zone.flow > tap_flow {
      fail InvalidPlan { reason: "{zone.name} needs more than the tap can supply" }
    }
  }

  Plan { tap_flow, hours: Hours { from: time_in(hours.from), until: time_in(hours.until) }, zones }
}

fn time_in(text: Str) -> TimeOfDay fails InvalidPlan {
  calendar.parse_time(text) else fail InvalidPlan { reason: "{text} isn't a time such as 06:30" }
}
