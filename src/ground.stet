// The water in a zone. It lands in a puddle, soaks from there into the soil, and is used by the
// plants.
import ./plan { Depth, ZonePlan }

pub data Ground { in_soil: Depth, puddle: Depth = 0 }

// A garden starts a little wetter than its plants need.
pub fn Ground.new(zone: ZonePlan) -> Ground {
  Ground { in_soil: zone.capacity() * (zone.plants.refill_below + 5) / 100 }
}

// Water that overflows the puddle runs off, and what the soil can't keep drains away.
pub fn Ground.pass_minute(edit self, zone: ZonePlan, fallen: Depth, evaporation: Depth) {
  on_top = @puddle + fallen
  soaked = min(on_top, zone.soil.intake)
  @puddle = min(on_top - soaked, zone.slope.max_puddle)

  wetted = min(@in_soil + soaked, zone.capacity())
  @in_soil = wetted - min(evaporation * zone.plants.thirst / 100, wetted)
}

// How full the soil is, in percent.
pub fn Ground.moisture(self, zone: ZonePlan) -> Int { @in_soil * 100 / zone.capacity() }

// How many more whole minutes of sprinkling the soil has room for.
pub fn Ground.minutes_to_fill(self, zone: ZonePlan) -> Int {
  max(zone.capacity() - @in_soil - @puddle, 0) / zone.sprinkle()
}
