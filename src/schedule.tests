import ./ground { Ground }
import ./samples { lawn }
import ./zone { TopUp }

const now = 1000

// A dry zone that runs for 20 minutes, and soaks for 35.
fn dry_zone(flow: Flow, run_ends: Minute) -> Zone {
  plan = lawn("z", area: flow * 30 / 14, flow)
  Zone { plan, ground: Ground { in_soil: 0 }, run_ends, is_thirsty: true }
}

const all_day = Hours { from: 0, until: 0 }
const daytime = Hours { from: 6 * 60, until: 20 * 60 }

// In all-day hours a test that's due holds up the runs, so an answer of a run shows that none is.
fn next(zones: [Zone], supply: Flow = 20, minute: Minute = now) -> Opening? {
  next_opening(zones, all_day, supply, minute)
}

test "the zone that has waited longest goes first" {
  expect next([dry_zone(7, 900), dry_zone(7, 800), dry_zone(7, 800)]) == :run(1, 20)
}

test "a zone waits out its soak, and isn't watered unless it's thirsty" {
  expect next([dry_zone(7, now - 34)]) is none
  expect next([dry_zone(7, now - 35)]) == :run(0, 20)
  expect next([Zone { ..dry_zone(7, 0), is_thirsty: false }]) is none
}

test "a zone under a puddle is neither watered nor tested" {
  flooded = Zone { ..dry_zone(7, 0), ground: Ground { in_soil: 0, puddle: 1 } }
  expect next([flooded, dry_zone(7, 500)]) == :run(1, 20)
  expect next([Zone { ..flooded, health: each(:suspect, :blocked(1)) }]) is none
}

test "a zone can take the last litre of the tap, and no more" {
  zones = [dry_zone(14, now + 5), dry_zone(7, 0)]
  expect next(zones, supply: 21) == :run(1, 20)
  expect next(zones, supply: 20) is none
}

test "a small zone goes ahead of a large one only if that doesn't hold it up" {
  waiting = [dry_zone(14, 0), dry_zone(7, 500)]
  expect next(waiting + [dry_zone(7, now + 20)]) == :run(1, 20)
  expect next(waiting + [dry_zone(7, now + 19)]) is none
}

test "a suspect is tested first, and a blocked zone in its turn" {
  blocked = Zone { ..dry_zone(7, 200), health: :blocked(1) }
  expect next([dry_zone(7, 201), blocked]) == :test(1)
  expect next([dry_zone(7, 199), blocked]) == :run(0, 20)
  expect next([blocked, Zone { ..blocked, run_ends: 199 }]) == :test(1)
  expect next([blocked, Zone { ..dry_zone(7, 900), health: :suspect }]) == :test(1)
}

test "runs wait for the tap to clear for a suspect, but for a retest only in all-day hours" {
  others = [dry_zone(7, 500), dry_zone(7, now + 5)]
  suspect = Zone { ..dry_zone(7, 900), health: :suspect }
  expect next_opening(others + [suspect], each(all_day, daytime), 20, now) is none

  blocked = Zone { ..dry_zone(7, 200), health: :blocked(1) }
  expect next_opening(others + [blocked], all_day, 20, now) is none
  expect next_opening(others + [blocked], daytime, 20, now) == :run(0, 20)
  expect next_opening([dry_zone(7, 500), blocked], daytime, 20, now) == :test(1)
}

test "a blocked zone is left for 12 hours after its last test" {
  blocked = Zone { ..dry_zone(7, now - 12 * 60), health: :blocked(1) }
  expect next([blocked], minute: now - 1) is none and next([blocked]) == :test(0)
}

test "a run that starts too late for the hours keeps its zone's place, but not twice in a row" {
  var zone = dry_zone(7, 100)
  zone.open(600, starts_too_late: true)
  expect next([dry_zone(7, 500), zone]) == :run(1, 20)
  zone.open(700, starts_too_late: each(true, false))
  expect next([dry_zone(7, 650), zone]) == :run(0, 20)
}

test "a held zone is neither watered nor tested, and keeps nobody waiting" {
  held = Zone {
    ..dry_zone(14, 0),
    held_until: now + 1,
    health: each(:sound, :suspect, :blocked(1)),
  }

  expect next([held, dry_zone(7, 500), dry_zone(7, now + 5)]) == :run(1, 20)
  expect next([held], minute: now + 1) == if held.health is :sound { :run(0, 20) } else { :test(0) }
}

test "a zone that's owed water takes its turn, and runs for longer than that only if it's thirsty" {
  owed = Zone { ..dry_zone(7, 500), is_thirsty: false, top_up: TopUp { ordered: 9, owed: 5 } }
  expect next([dry_zone(7, 499), owed]) == :run(0, 20)
  expect next([dry_zone(7, 501), owed]) == :run(1, 5)
  expect next([Zone { ..owed, is_thirsty: true }]) == :run(0, 20)
}

test "a zone that's too large for the tap is neither watered nor tested, and keeps nobody waiting" {
  large = Zone { ..dry_zone(14, 0), health: each(:sound, :suspect, :blocked(1)) }
  zones = [large, dry_zone(7, 500)]
  expect next(zones, supply: 13) == :run(1, 20)
  expect next([large, Zone { ..dry_zone(7, 200), health: :blocked(2) }], supply: 13) == :test(1)
  expect next(zones, supply: 14) == if large.health is :sound { :run(0, 20) } else { :test(0) }
}
