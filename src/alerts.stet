// The numbered list of what has gone wrong, and of what was done about it.
import server/store
import ./calendar { Minute }
import ./meter { Fault, Reading }

const max_kept = 10_000

pub type AlertNumber = Int where it >= 0

// `asked` is in litres a minute.
pub type Event =
  | mismatch(suspects: List<Text>, asked: Int, reading: Reading)
  | passed(zone: Text)
  | found(zone: Text, fault: Fault, asked: Int, reading: Reading)
  | dry(zone: Text)
  | leak(Reading)
  | reset(valve: Text)
  | watered(zone: Text, paid: Int, ordered: Int)

pub data Alert { minute: Minute, event: Event }

// Alerts are numbered from 1, and a number is never used again.
pub type Alerts {
  pub readonly latest: AlertNumber = 0,
  kept: store.Table<Int, Alert> = store.Table(),
}

pub Alerts is store.Tables

pub fn Alerts.new() -> Alerts { Alerts {} }

pub fn Alerts.raise(edit self, minute: Minute, take event: Event) -> AlertNumber {
  claim result == @latest == old @latest + 1
  claim @event_at(result) == event
  claim @follows(old self)

  @latest += 1
  @kept.put(@latest, Alert { minute, event })
  @kept.remove(@latest - max_kept)
  @latest
}

// The first `count` alerts that come after this number.
pub fn Alerts.after(self, seen: AlertNumber, count: Size) -> List<(Int, Alert)> {
  @kept.all().after(seen).limit(count).to_list()
}

// ## What the saved state's rules ask
// An alert that's too old to be kept is taken to have said what it should.

pub fn Alerts.told_of_leak(self, number: AlertNumber) -> Bool {
  number <= @latest and (number <= @latest - max_kept or @kept.get(number)?.event is some(:leak(_)))
}

pub fn Alerts.told_of_fault(self, number: AlertNumber, zone: Str, fault: Fault) -> Bool {
  number <= @latest
    and (number <= @latest - max_kept
      or (@kept.get(number)?.event is some(:found(named, found, _, _))
        and named == zone
        and found == fault))
}

// The valve that the latest alert says was reset, if that alert is new.
pub fn Alerts.reset_since(self, before: Alerts) -> Text? {
  if @latest > before.latest and @kept.get(@latest)?.event is some(:reset(valve)) {
    valve
  } else {
    none
  }
}

pub fn Alerts.keeps_history_of(self, before: Alerts) -> Bool {
  @latest >= before.latest and @kept.all_changes(before.kept, (number, _, alert) => {
    number > before.latest or (alert is none and number <= @latest - max_kept)
  })
}

// ## Terms for claims

pub spec fn Alerts.event_at(self, number: Int) -> Event? { @kept.row(number)?.event }

// The latest event, if any has been raised since `before`.
pub spec fn Alerts.news(self, before: Alerts) -> Event? {
  if @latest > before.latest { @event_at(@latest) } else { none }
}

pub spec fn Alerts.has_only_soil_news_since(self, before: Alerts) -> Bool {
  every number in before.latest + 1..=@latest {
    @event_at(number) is none | some(:dry(_) | :watered(_, _, _))
  }
}

// No alert has been rewritten, or dropped while it's among the latest 10,000.
pub spec fn Alerts.follows(self, before: Alerts) -> Bool {
  @latest >= before.latest and every number: Int {
    if number <= before.latest {
      @kept.row(number) == before.kept.row(number)
        or (@kept.row(number) is none and number <= @latest - 10_000)
    }
  }
}

test "only the latest alerts are kept, and they keep their numbers" {
  var alerts = Alerts.new()
  for number in 1..=max_kept + 2 { expect alerts.raise(0, :leak(1)) == number }

  expect alerts.after(0, 2).map(pair => pair.0) == [3, 4]
  expect alerts.after(max_kept + 1, 2).map(pair => pair.0) == [max_kept + 2]
}
