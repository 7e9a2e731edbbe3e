// Opening the next zone, and what the claims ask of the order that the zones go in.
part of controller

// Only one zone opens in a minute. If a burst one and a blocked one opened together, their errors
// could cancel out.
fn Controller.open_next(edit self) {
  proved require @stage is :watering and @main_valve is :open and is_permitted(@hours, @now)
  proved require every zone in @zones { zone.has_right_thirst() }
  proved require every zone in @zones {
    if zone.top_up.owed > 0 { zone.ground.minutes_to_fill(zone.plan) > 0 }
  }

  claim @now == old @now and @stage is not :confirming(_)
  claim every at, zone in old @zones {
    @zones[at].run_ends >= zone.run_ends
      and @zones[at]
        == Zone { ..zone, run_ends: @zones[at].run_ends, kept_place: @zones[at].kept_place }
      and moves_back(zone, @zones[at], @hours, @now)
      and runs_as_owed(zone, @zones[at], @now)
      and (@zones[at].run_ends == zone.run_ends or not would_run_off(@zones[at], @now))
  }

  claim @is_busy_if_wanted()
  claim @holds_up_no_run(old @zones)
  claim @takes_turns(old @zones)
  claim @puts_suspects_first(old @zones)

  match schedule.next_opening(@zones, @hours, @supply(), @now) {
    some(:test(at)) => {
      @zones[at].open(@now + 1, starts_too_late: false)
      @stage = :testing(at)
    }
    some(:run(at, minutes)) => {
      proof plan.shorter_run_fits(@zones[at].plan, minutes)
      starts_too_late = @hours.room_for(calendar.time_of(@now), minutes) < minutes
      @zones[at].open(@now + minutes, starts_too_late)
    }
    none => {}
  }
}

// ## Terms for claims
// `before` is the zones as they were before this minute's valves were set.

// The tap isn't left idle while a zone is ready, for water or for a test.
spec fn Controller.is_busy_if_wanted(self) -> Bool {
  not are_closed(@zones, @now) or every zone in @zones { not is_ready(zone, @flow_limit(), @now) }
}

// If no zone has opened, each that's ready for water is waiting for a suspect, or for room at the
// tap. It can be waiting for a blocked zone only if the hours never end.
spec fn Controller.holds_up_no_run(self, before: [Zone]) -> Bool {
  supply = @flow_limit()
  (any at, zone in @zones { zone.run_ends > before[at].run_ends }) or every zone in @zones {
    if is_ready_for_water(zone, supply, @now) {
      any other in @zones {
        is_ready(other, supply, @now) and match other.health {
          :suspect => true
          :sound =>
            other.place() <= zone.place() and demand(@zones, @now) + other.plan.flow > supply
          :blocked(_) => other.place() <= zone.place() and @hours.from == @hours.until
          :burst(_) => false
        }
      }
    }
  }
}

// Only a suspect may hold up a zone that has gone longer without a turn.
spec fn Controller.takes_turns(self, before: [Zone]) -> Bool {
  before.size == @zones.size and every at, zone in @zones {
    if zone.run_ends > before[at].run_ends and zone.health is not :suspect {
      @is_first_in_line(before[at].place(), before) or ends_within_a_run(zone, before)
    }
  }
}

// Whether no ready zone has a place that counts ahead of this one.
spec fn Controller.is_first_in_line(self, place: Int, before: [Zone]) -> Bool {
  every other in @zones {
    if is_ready(other, @flow_limit(), @now) and @counts_place_of(other, before) {
      place <= other.place()
    }
  }
}

// In hours that end, a blocked zone's place counts only when the tap is clear.
spec fn Controller.counts_place_of(self, zone: Zone, before: [Zone]) -> Bool {
  zone.health is not :blocked(_) or @hours.from == @hours.until or are_closed(before, @now)
}

// Whether the zone's run ends no later than one that was under way, so that it holds nobody up.
spec fn ends_within_a_run(zone: Zone, before: [Zone]) -> Bool {
  any other in before { zone.run_ends <= other.run_ends }
}

// While a suspect is ready for its test, only a suspect opens.
spec fn Controller.puts_suspects_first(self, before: [Zone]) -> Bool {
  if any zone in @zones {
    zone.health is :suspect and is_ready(zone, @flow_limit(), @now)
  } {
    every at, zone in @zones {
      if zone.run_ends > before[at].run_ends { zone.health is :suspect }
    }
  }
}

// A run or a test sends its zone to the back of the line. A run that starts too late to finish
// within the hours leaves it where it was, whatever ends that run, but never twice in a row.
spec fn moves_back(before: Zone, after: Zone, hours: Hours, now: Int) -> Bool {
  if after.run_ends <= before.run_ends {
    return after.place() == (before.kept_place else after.run_ends)
  }

  minutes_left = (hours.until - now).floor_mod(24 * 60)
  starts_too_late = hours.from != hours.until and after.run_ends - now > minutes_left
  keeps_place = starts_too_late and before.kept_place is none
  after.place() == if keeps_place { before.run_ends } else { after.run_ends }
}
