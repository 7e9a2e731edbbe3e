// The simulation, which joins the controller to the made-up world around it.
import ./controller { Controller }
import ./plan { Plan }
import ./weather { Weather }

pub data Garden { controller: Controller, seed: Int }

pub fn Garden.new(plan: Plan, seed: Int) -> Garden {
  Garden { controller: Controller.new(plan), seed }
}

pub fn Garden.weather(self) -> Weather { weather.at(@seed, @controller.now) }

pub fn Garden.pass_minute(edit self) { @controller.tick(@weather()) }
