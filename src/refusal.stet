// Why a command wasn't carried out.
import ./alerts { AlertNumber }
import ./orders { OrderNumber }
import ./plan { Flow }

pub type Refusal =
  | not_a_command
  | no_such_zone
  | no_such_alert(latest: AlertNumber)
  | wrong_alert(current: AlertNumber)
  | shut_off(by: AlertNumber)
  | wrong_order(latest: OrderNumber)
  | too_far_ahead(max_days: Int)
  | too_much_flow(max: Flow)
  | too_many_watchers
  | maybe_unsaved

pub fn Refusal.reason(self) -> Text {
  match self {
    :not_a_command => "that isn't a command"
    :no_such_zone => "there's no such zone"
    :no_such_alert(latest) => "the latest alert is {latest}"
    :wrong_alert(alert) | :shut_off(alert) => "it was shut off by alert {alert}"
    :wrong_order(latest) => "the latest order is {latest}"
    :too_far_ahead(max_days) => "that's more than {max_days} days ahead"
    :too_much_flow(max) => "the tap gives at most {max} L/min"
    :too_many_watchers => "too many sitters are watching"
    :maybe_unsaved => "that may not have been saved, so send it again"
  }
}
