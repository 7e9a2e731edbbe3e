// The simulated pipes and what's wrong with them. The controller never sees this, only the meter.
import ./controller { Controller }
import ./meter { Reading, litre }

const main_leak = 3 * litre

// What a zone draws, in percent of its flow. A stuck zone's valve doesn't shut.
pub table Pipe | when_open: Int | when_closed: Int {
  sound        | 100            | 0
  burst        | 250            | 0
  blocked      | 20             | 0
  stuck        | 100            | 100
}

// `pipes` has one for each zone. The main line runs from the meter to the zones' valves.
pub data Plumbing { pipes: List<Pipe>, is_main_leaking: Bool = false }

pub fn Plumbing.new(zone_count: Size) -> Plumbing {
  Plumbing { pipes: List.filled(zone_count, Pipe.sound) }
}

// What the meter shows. With no pressure to keep up, a tap gushes at twice its working flow.
pub fn Plumbing.reading(self, controller: Controller, error: meter.Error) -> Reading {
  if controller.main_valve is :shut(_) { return 0 }

  var drawn = if @is_main_leaking { main_leak } else { 0 }
  for at, zone in controller.zones {
    pipe = @pipes[at]
    percent = if zone.is_open(controller.now) { pipe.when_open } else { pipe.when_closed }
    drawn += zone.plan.flow * litre * percent / 100
  }

  if drawn == 0 { 0 } else { min(drawn, 2 * controller.tap_flow * litre) + error }
}
