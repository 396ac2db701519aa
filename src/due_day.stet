// The day by which a promise is to be kept.
import calls
import time
import ../share/remedies { Remedy, is_promise }

// A day has passed once it has ended everywhere, which is at 12:00 UTC on the next.
pub fn passes_at(day: time.Date) -> Moment { day.start_of_day() + 36h }

pub fn has_passed(day: time.Date, now: Moment) -> Bool {
  claim result == (now.ms() >= ((day.day_number() + 1) * 24 + 12) * 3_600_000)

  now >= passes_at(day)
}

const most_days_ahead = 90

// Refuses an answer whose due day, or lack of one, doesn't suit its remedy.
pub fn check(remedy: Remedy, due: time.Date?, now: Moment) {
  claim succeeds == match due {
    none => remedy is :explanation | :thanks
    some(given) => remedy is :redo | :replacement | :refund | :discount
      and not has_passed(given, now)
      and given.day_number() <= time.date(now).day_number() + 90
  }

  day = due else {
    if is_promise(remedy) { fail refusal("Say when it will be done by.") }
    return
  }

  if not is_promise(remedy) {
    fail refusal("An answer that promises nothing has no due day.")
  }

  if has_passed(day, now) { fail refusal("That day has passed.") }
  if time.days_between(time.date(now), day) > most_days_ahead {
    fail refusal("Choose a day in the next {most_days_ahead} days.")
  }
}

fn refusal(message: Str) -> calls.CallError { calls.invalid(message, field: "due") }
