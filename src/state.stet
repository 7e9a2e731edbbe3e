// What's saved, and the changes that can be made to it.
import server/saved_state
import server/store
import ./alerts { AlertNumber, Alerts }
import ./calendar { Minute }
import ./garden { Garden }
import ./plan { Plan }
import ./plumbing { Pipe }
import ./refusal { Refusal }

// Other changes wait for a skip, so it has to be quick.
const max_skip_days = 30

// `planted` is none only until main has first started.
pub type State { planted: Garden? = none, pub readonly alerts: Alerts = Alerts.new() }

pub State is store.Tables

pub State is saved_state.Stored {
  // The rules are the controller's claims, since one change can span many minutes.
  fn rules(_before: State, _after: State, edit _tx: saved_state.Tx) {}
}

pub const database = saved_state.Database<State>.new()

pub fn State.has_garden(self) -> Bool { @planted is not none }

pub fn State.plant(edit self, plan: Plan, seed: Int) {
  require not @has_garden()

  @planted = Garden.new(plan, seed)
}

pub fn State.garden(self) -> read Garden { @planted else panic("main plants the garden") }

fn State.garden_to_edit(edit self) -> edit Garden {
  edit garden = @planted else panic("main plants the garden")
  garden
}

pub fn State.set_pipe(edit self, zone: Str, pipe: Pipe) {
  at = @garden().zone_called(zone)
  @garden_to_edit().plumbing.pipes[at] = pipe
}

pub fn State.set_main_leaking(edit self, is_leaking: Bool) {
  @garden_to_edit().plumbing.is_main_leaking = is_leaking
}

pub fn State.pass_minutes(edit self, count: Int) {
  edit garden = @planted else panic("main plants the garden")
  for _ in 0..count { garden.pass_minute(edit @alerts) }
}

pub fn State.reset(edit self, valve: Str, answered: AlertNumber) {
  edit garden = @planted else panic("main plants the garden")
  if valve == "main" {
    garden.controller.reset_main(answered, edit @alerts)
  } else {
    garden.controller.reset_zone(garden.zone_called(valve), answered, edit @alerts)
  }
}

// A time that has already come changes nothing, so a datagram that arrives twice does no harm.
pub fn State.skip(edit self, to: Minute) {
  ahead = to - @garden().controller.now
  if ahead > max_skip_days * calendar.minutes_per_day { fail Refusal.too_far_ahead(max_skip_days) }

  @pass_minutes(ahead)
}
