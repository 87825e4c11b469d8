// Every clash in a timetable, for a trial to show. To refuse a week, it's enough to find one minute
// of one, which `stands.find_clash_minute` does much sooner.
import ./airports { Airport }
import ./calendar { Minute, Weekday, minutes_per_day }
import ./rotation { Rotation }
import ./stands { holds_stand, planes_holding }

// A longest run of minutes, within one weekday, in which an airport needs more stands than it has.
pub data Clash { airport: Airport, weekday: Weekday, from: Minute, through: Minute }

spec fn lacks_stands(
  rotations: [Rotation],
  airport: Airport,
  weekday: Weekday,
  minute: Int,
) -> Bool {
  0 <= minute < minutes_per_day
    and planes_holding(rotations, airport, weekday.at(minute)) > airport.stands
}

// Whether stands are lacking in all of its minutes, and not in the one before or after.
spec fn Clash.is_exact(self, rotations: [Rotation]) -> Bool {
  @from <= @through
    and not lacks_stands(rotations, @airport, @weekday, @from - 1)
    and not lacks_stands(rotations, @airport, @weekday, @through + 1)
    and every minute in @from..=@through { lacks_stands(rotations, @airport, @weekday, minute) }
}

spec fn covers(found: [Clash], airport: Airport, weekday: Weekday, minute: Int) -> Bool {
  any it in found {
    it.airport == airport and it.weekday == weekday and it.from <= minute <= it.through
  }
}

// Whether these have every minute of that day in which the airport lacks stands.
spec fn covers_day(
  found: [Clash],
  rotations: [Rotation],
  airport: Airport,
  weekday: Weekday,
) -> Bool {
  every minute in 0..minutes_per_day {
    if lacks_stands(rotations, airport, weekday, minute) { covers(found, airport, weekday, minute) }
  }
}

// Returns them by weekday, start and airport's name.
pub fn find(rotations: [Rotation]) -> List<Clash> {
  claim every clash in result { clash.is_exact(rotations) }
  claim every weekday: Weekday {
    every airport: Airport { covers_day(result, rotations, airport, weekday) }
  }

  claim result.is_empty() == every airport: Airport {
    every minute in 0..calendar.minutes_per_week {
      planes_holding(rotations, airport, minute) <= airport.stands
    }
  }

  var all = List<Clash>()
  for weekday in Weekday.all { all.append(find_on(rotations, weekday)) }

  prove if all.first() is some(first) {
    planes_holding(rotations, first.airport, first.weekday.at(first.from)) > first.airport.stands
  }

  all.sorted_by(it => (Int(it.weekday), it.from, it.airport.name))
}

fn find_on(rotations: [Rotation], weekday: Weekday) -> List<Clash> {
  claim every clash in result { clash.is_exact(rotations) }
  claim every airport: Airport { covers_day(result, rotations, airport, weekday) }

  var all = List<Clash>()
  for done, airport in Airport.all {
    invariant every earlier in Airport.all[..done] { covers_day(all, rotations, earlier, weekday) }

    all.append(find_at(rotations, airport, weekday))
  }

  all
}

fn find_at(rotations: [Rotation], airport: Airport, weekday: Weekday) -> List<Clash> {
  claim every clash in result { clash.is_exact(rotations) }
  claim covers_day(result, rotations, airport, weekday)

  in_clash = clashing_minutes(rotations, airport, weekday)
  var found = List<Clash>(), from: Minute = 0
  for minute in 0..minutes_per_day {
    invariant if 0 < minute < minutes_per_day and in_clash[minute - 1] and in_clash[minute] {
      from < minute
        and (from == 0 or not in_clash[from - 1])
        and every earlier in from..minute { in_clash[earlier] }
    }

    invariant every earlier in 0..minute {
      not in_clash[earlier]
        or covers(found, airport, weekday, earlier)
        or (minute < minutes_per_day
          and in_clash[minute - 1]
          and in_clash[minute]
          and from <= earlier)
    }

    if not in_clash[minute] { continue }
    if minute == 0 or not in_clash[minute - 1] { from = minute }
    if minute == minutes_per_day - 1 or not in_clash[minute + 1] {
      found.push(Clash { airport, weekday, from, through: minute })
    }
  }

  found
}

// Whether the airport lacks stands, in each minute of the day. Counting is slow, so it's only done
// when the count may have changed.
fn clashing_minutes(rotations: [Rotation], airport: Airport, weekday: Weekday) -> List<Bool> {
  claim result.size == minutes_per_day
  claim every minute in 0..minutes_per_day {
    result[minute] == lacks_stands(rotations, airport, weekday, minute)
  }

  var changes = Set<Int>()
  for done, rotation in rotations {
    invariant every minute in 1..minutes_per_day {
      changes.has(minute)
        or every earlier in rotations[..done] { stays_put(earlier, airport, weekday, minute) }
    }

    changes.extend(changes_of(rotation, airport, weekday))
  }

  var minutes = List<Bool>(), in_clash = false
  for minute in 0..minutes_per_day {
    invariant minutes.size == minute
      and in_clash == lacks_stands(rotations, airport, weekday, minute - 1)
    invariant every earlier in 0..minute {
      minutes[earlier] == lacks_stands(rotations, airport, weekday, earlier)
    }

    if minute == 0 or changes.has(minute) {
      in_clash = planes_holding(rotations, airport, weekday.at(minute)) > airport.stands
    }

    minutes.push(in_clash)
  }

  minutes
}

// Whether a plane holds a stand here in both this minute and the one before, or in neither.
spec fn stays_put(rotation: Rotation, airport: Airport, weekday: Weekday, minute: Minute) -> Bool {
  holds_stand(rotation, airport, weekday.at(minute))
    == holds_stand(rotation, airport, weekday.at(minute) - 1)
}

// A plane takes a stand as it leaves for an airport, and frees it the minute after it has left.
fn changes_of(rotation: Rotation, airport: Airport, weekday: Weekday) -> List<Int> {
  claim every minute in 1..minutes_per_day {
    result.has(minute) or stays_put(rotation, airport, weekday, minute)
  }

  var minutes = List<Int>()
  for done, flight in rotation.flights {
    invariant every earlier in rotation.flights[..done] {
      earlier.weekday != weekday
        or ((earlier.to != airport or minutes.has(earlier.departs))
          and (earlier.from != airport or minutes.has(earlier.departs + 1)))
    }

    if flight.weekday != weekday { continue }
    if flight.to == airport { minutes.push(flight.departs) }
    if flight.from == airport { minutes.push(flight.departs + 1) }
  }

  minutes
}
