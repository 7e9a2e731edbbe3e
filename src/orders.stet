// The sitter's orders. Datagrams come late or twice, so each order carries the next number.
import ./calendar { Minute }
import ./plan { Flow, main_valve_name }
import ./refusal { Refusal }

pub type OrderNumber = Int where it >= 0
pub type MinutesOwed = Int where 0 <= it <= 600
pub type Level = Int where 20 <= it <= 95  // percent moist

// A hold on this is one on every zone, and leaves the main valve itself alone.
pub const every_zone = main_valve_name

// Saved orders and alerts hold both names as text, so neither can change.
claim every_zone == "main" and main_valve_name == "main"

// A level of none is the plants' own, and a flow of none is the garden file's.
pub type Order =
  | water(zone: Text, minutes: MinutesOwed)
  | hold(valve: Text, until: Minute)
  | keep(zone: Text, level: Level?)
  | tap(flow: Flow?)

// The latest order that was accepted, and its number.
pub data LatestOrder { number: OrderNumber = 0, order: Order? = none }

// Returns false for a repeat of the latest order, and refuses any other that isn't the next.
pub fn LatestOrder.admits(self, order: Order, number: OrderNumber) -> Bool {
  if number == @number and @order == order { return false }
  if number - 1 != @number { fail Refusal.wrong_order(@number) }
  true
}
