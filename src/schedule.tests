import ./ground { Ground }
import ./plan { ZonePlan }
import ./zone { TopUp }

const now = 1000

// A dry zone that runs for 20 minutes, and soaks for 35.
fn dry_zone(flow: Flow, run_ends: Minute) -> Zone {
  area = flow * 30 / 14
  plan = ZonePlan { name: "z", soil: :loam, slope: :flat, plants: :grass, area, flow }
  Zone { plan, ground: Ground { in_soil: 0 }, run_ends, is_thirsty: true }
}

test "the zone that has waited longest goes first" {
  expect next_run([dry_zone(7, 900), dry_zone(7, 800), dry_zone(7, 800)], 20, now)
    == Run { zone: 1, minutes: 20 }
}

test "a zone waits out its soak, and isn't watered unless it's thirsty" {
  expect next_run([dry_zone(7, now - 34)], 20, now) is none
  expect next_run([dry_zone(7, now - 35)], 20, now) is not none
  expect next_run([Zone { ..dry_zone(7, 0), is_thirsty: false }], 20, now) is none
}

test "a zone under a puddle is neither watered nor tested" {
  flooded = Zone { ..dry_zone(7, 0), ground: Ground { in_soil: 0, puddle: 1 } }
  expect next_run([flooded, dry_zone(7, 500)], 20, now)?.zone == 1
  expect next_test([Zone { ..flooded, health: each(:suspect, :blocked(1)) }], 20, now) is none
}

test "a zone can take the last litre of the tap, and no more" {
  zones = [dry_zone(14, now + 5), dry_zone(7, 0)]
  expect next_run(zones, 21, now)?.zone == 1
  expect next_run(zones, 20, now) is none
}

test "a small zone goes ahead of a large one only if that doesn't hold it up" {
  waiting = [dry_zone(14, 0), dry_zone(7, 500)]
  expect next_run(waiting + [dry_zone(7, now + 20)], 20, now)?.zone == 1
  expect next_run(waiting + [dry_zone(7, now + 19)], 20, now) is none
}

test "a suspect is tested first, and a blocked zone in its turn" {
  blocked = Zone { ..dry_zone(7, 200), health: :blocked(1) }
  expect next_test([dry_zone(7, 201), blocked], 20, now) == 1
  expect next_test([dry_zone(7, 199), blocked], 20, now) is none
  expect next_test([blocked, Zone { ..blocked, run_ends: 199 }], 20, now) == 1
  expect next_test([blocked, Zone { ..dry_zone(7, 900), health: :suspect }], 20, now) == 1
}

test "a blocked zone is left for 12 hours after its last test" {
  blocked = Zone { ..dry_zone(7, now - 12 * 60), health: :blocked(1) }
  expect next_test([blocked], 20, now - 1) is none and next_test([blocked], 20, now) == 0
}

test "a run that the hours cut short keeps its zone's place, but not twice in a row" {
  var zone = dry_zone(7, 100)
  zone.open(600, will_be_cut_short: true)
  expect next_run([dry_zone(7, 500), zone], 20, now)?.zone == 1
  zone.open(700, will_be_cut_short: each(true, false))
  expect next_run([dry_zone(7, 650), zone], 20, now)?.zone == 0
}

test "a held zone is neither watered nor tested, and keeps nobody waiting" {
  held = Zone {
    ..dry_zone(14, 0),
    held_until: now + 1,
    health: each(:sound, :suspect, :blocked(1)),
  }

  zones = [held, dry_zone(7, 500), dry_zone(7, now + 5)]
  expect next_test(zones, 20, now) is none and next_run(zones, 20, now)?.zone == 1
  expect (next_test([held], 20, now + 1) else next_run([held], 20, now + 1)?.zone) == 0
}

test "a zone that's owed water takes its turn, and runs for longer than that only if it's thirsty" {
  owed = Zone { ..dry_zone(7, 500), is_thirsty: false, top_up: TopUp { ordered: 9, owed: 5 } }
  expect next_run([dry_zone(7, 499), owed], 20, now)?.zone == 0
  expect next_run([dry_zone(7, 501), owed], 20, now) == Run { zone: 1, minutes: 5 }
  expect next_run([Zone { ..owed, is_thirsty: true }], 20, now)?.minutes == 20
}

test "a zone that's too large for the tap is neither watered nor tested, and keeps nobody waiting" {
  large = Zone { ..dry_zone(14, 0), health: each(:sound, :suspect, :blocked(1)) }
  zones = [large, dry_zone(7, 500)]
  expect next_test(zones, 13, now) is none and next_run(zones, 13, now)?.zone == 1
  expect next_test([large, Zone { ..dry_zone(7, 200), health: :blocked(2) }], 13, now) == 1
  expect (next_test(zones, 14, now) else next_run(zones, 14, now)?.zone) == 0
}
