// Gardens that the tests share.
import ./plan { Plan }

pub const garden_file: Str = embed "../garden.json"

pub fn sample_plan() -> Plan {
  plan.parse(garden_file) catch _ { panic("garden.json is invalid") }
}
