// Gardens that the tests share.
import json { Json }
import ./calendar { TimeOfDay, format_time }
import ./plan { Area, Flow, Hours, Name, Plan, ZonePlan }

pub const garden_file: Str = embed "../garden.json"

pub fn sample_plan() -> Plan {
  plan.parse(garden_file) catch _ { panic("garden.json is invalid") }
}

// Grass on flat loam.
pub fn lawn(name: Name, area: Area, flow: Flow) -> ZonePlan {
  ZonePlan { name, soil: :loam, slope: :flat, plants: :grass, area, flow }
}

// Lawns that are alike, called a, b, c and so on.
pub fn lawns(count: Size, area: Area, flow: Flow) -> List<ZonePlan> {
  List.filled_by(count, at => lawn("{Char(u8('a' + at))}", area, flow))
}

// Hours that last this many minutes.
pub fn hours_of(length: Int, from: TimeOfDay) -> Hours {
  Hours { from, until: (from + length) % calendar.minutes_per_day }
}

// The garden file that describes this plan.
pub fn file_of(garden_plan: Plan) -> Text {
  Plan { tap_flow, hours, zones } = garden_plan
  times = HoursFile { from: format_time(hours.from), until: format_time(hours.until) }
  json.encode(GardenFile { tap_flow, hours: times, zones })
}

data HoursFile { from: Text, until: Text }
data GardenFile is Json { tap_flow: Flow, hours: HoursFile, zones: List<ZonePlan> }
