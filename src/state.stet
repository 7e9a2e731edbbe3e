// What's saved, and the changes that can be made to it.
import server/saved_state
import server/store
import ./calendar { Minute }
import ./garden { Garden }
import ./plan { Plan }

// Other changes wait for a skip, so it has to be quick.
const max_skip_days = 30

// `planted` is none only until main has first started.
pub type State { planted: Garden? = none }

pub State is store.Tables

pub State is saved_state.Stored {
  // The rules are the controller's claims, since one change can span many minutes.
  fn rules(_before: State, _after: State, edit _tx: saved_state.Tx) {}
}

pub const database = saved_state.Database<State>.new()

// Why a command wasn't carried out, in words for the sitter.
pub data Refusal { reason: Text }

pub fn State.has_garden(self) -> Bool { @planted is not none }

pub fn State.plant(edit self, plan: Plan, seed: Int) {
  require not @has_garden()

  @planted = Garden.new(plan, seed)
}

pub fn State.garden(self) -> read Garden { @planted else panic("main plants the garden") }

pub fn State.pass_minutes(edit self, count: Int) {
  edit garden = @planted else panic("main plants the garden")
  for _ in 0..count { garden.pass_minute() }
}

// Returns the time afterward. A time that has already come changes nothing, so a datagram that
// arrives twice does no harm.
pub fn State.skip(edit self, to: Minute) -> Minute {
  ahead = to - @garden().controller.now
  if ahead > max_skip_days * calendar.minutes_per_day {
    fail Refusal { reason: "that's more than {max_skip_days} days ahead" }
  }

  @pass_minutes(ahead)
  @garden().controller.now
}
