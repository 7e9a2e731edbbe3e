// The numbered list of what has gone wrong, and of what was done about it.
import server/store
import ./calendar { Minute }
import ./meter { Fault, Reading }

const max_kept = 10_000

pub type AlertNumber = Int where it >= 0

// `asked` is in litres a minute.
pub type Event =
  | mismatch(suspects: List<Text>, asked: Int, reading: Reading)
  | passed(zone: Text)
  | found(zone: Text, fault: Fault, asked: Int, reading: Reading)
  | dry(zone: Text)
  | leak(Reading)
  | reset(valve: Text)

pub data Alert { minute: Minute, event: Event }

// Alerts are numbered from 1, and a number is never used again.
pub type Alerts {
  pub readonly latest: AlertNumber = 0,
  kept: store.Table<Int, Alert> = store.Table(),
}

pub Alerts is store.Tables

pub fn Alerts.new() -> Alerts { Alerts {} }

pub fn Alerts.raise(edit self, minute: Minute, take event: Event) -> AlertNumber {
  @latest += 1
  @kept.put(@latest, Alert { minute, event })
  @kept.remove(@latest - max_kept)
  @latest
}

// The first `count` alerts that come after this number.
pub fn Alerts.after(self, seen: AlertNumber, count: Size) -> List<(Int, Alert)> {
  @kept.all().after(seen).limit(count).to_list()
}

test "only the latest alerts are kept, and they keep their numbers" {
  var alerts = Alerts.new()
  for number in 1..=max_kept + 2 { expect alerts.raise(0, :leak(1)) == number }

  expect alerts.after(0, 2).map(pair => pair.0) == [3, 4]
  expect alerts.after(max_kept + 1, 2).map(pair => pair.0) == [max_kept + 2]
}
