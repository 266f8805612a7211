// Local days, weeks and months, and the seconds that each of them has.
import time { Date }
import zone { Zone }
import ./workout { Second }

pub type Unit = day | week | month

// A local date, counted from 1970-01-01. It isn't a Date, since a session at either end of the
// years 0 to 9999 can have a local date, or a Monday, that's outside them.
pub type Day = Int

// Both days are included, and there are none if `last` is before `first`.
pub data Days { first: Day, last: Day }

// The part of a day, week or month that's in a range of days. It begins with `day`, and lasts from
// `start` up to, but not including, `end`.
pub data Period { day: Day, start: Int, end: Int } where start <= end

const seconds_in_day = 86_400

// The calendar repeats every 400 years, and so do a zone's clocks far from the present.
const years_in_cycle = 400
const days_in_cycle = 146_097
const first_plain_day = Date { year: 1, month: 1, day: 1 }.day_number()
const last_plain_day = Date { year: 9998, month: 12, day: 31 }.day_number()

// The day is `cycles` times 400 years after `date`.
data Dated { date: Date, cycles: Int }

fn Dated.of(day: Day) -> Dated {
  cycles = if day < first_plain_day {
    (day - first_plain_day).floor_div(days_in_cycle)
  } else if day > last_plain_day {
    (day - last_plain_day).ceil_div(days_in_cycle)
  } else {
    0
  }

  Dated { date: Date.from_day_number(day - cycles * days_in_cycle), cycles }
}

// Returns the first second that shows the day's date. If the clocks skip that date, it's the first
// second after it.
pub fn start_of(day: Day, time_zone: Zone) -> Int {
  Dated { date, cycles } = Dated.of(day)
  time_zone.start_of_day(date).seconds() + cycles * days_in_cycle * seconds_in_day
}

// This isn't always the date that the second shows, since clocks can go back over midnight.
pub fn day_of(second: Second, time_zone: Zone) -> Day {
  claim start_of(result, time_zone) <= second < start_of(result + 1, time_zone)

  var day = second.floor_div(seconds_in_day)
  while second < start_of(day, time_zone) { day -= 1 }
  while start_of(day + 1, time_zone) <= second { day += 1 }
  day
}

// They follow one another from `start` to `end`.
pub spec fn are_a_split(parts: [Period], start: Int, end: Int) -> Bool {
  if parts.is_empty() { return end <= start }
  parts[0].start == start
    and parts[parts.size - 1].end == end
    and every i in 1..parts.size { parts[i - 1].end == parts[i].start }
}

pub fn periods(days: Days, unit: Unit, time_zone: Zone) -> List<Period> {
  claim result.is_empty() == (days.last < days.first)
  claim are_a_split(result, start_of(days.first, time_zone), start_of(days.last + 1, time_zone))

  // The library doesn't promise this for every year. Period's `where` checks it of other ranges.
  if days.last < days.first
      and start_of(days.first, time_zone) < start_of(days.last + 1, time_zone) {
    panic("days start in order")
  }

  var found = List<Period>(), day = days.first
  while day <= days.last {
    invariant days.first <= day and found.is_empty() == (day == days.first)

    // The periods so far reach to the start of `day`.
    invariant are_a_split(found, start_of(days.first, time_zone), start_of(day, time_zone))

    next = min(unit.next_after(day), days.last + 1)
    found.push(Period { day, start: start_of(day, time_zone), end: start_of(next, time_zone) })
    day = next
  }

  found
}

// Returns the first day of the period after the one that `day` is in.
fn Unit.next_after(self, day: Day) -> Day {
  claim result > day

  match self {
    :day => day + 1
    :week => monday_of(day) + 7
    :month => {
      date = Dated.of(day).date
      day + time.days_in_month(date.year, date.month) - date.day + 1
    }
  }
}

// Day 0 was a Thursday.
fn monday_of(day: Day) -> Day { day - (day + 3).floor_mod(7) }

// Returns the name of the period that `day` is in.
pub fn Unit.label(self, day: Day) -> Text {
  Dated { date, cycles } = Dated.of(if self is :week { monday_of(day) } else { day })
  year = date.year + cycles * years_in_cycle
  month = "{if year < 0 { "-" } else { "" }}{year.abs().zero_pad(4)}-{date.month.zero_pad(2)}"
  if self is :month { month } else { "{month}-{date.day.zero_pad(2)}" }
}
