// Days and times. A scene begins on 2027-03-01, just after 09:00 UTC.
import time
import server/scenarios { wait }

pub fn day_of(text: Str) -> time.Date { time.Date.parse(text) else panic("that isn't a date") }

pub fn moment_of(text: Str) -> Moment { time.parse(text) else panic("that isn't a time") }

pub fn wait_until(moment: Str) { wait(moment_of(moment) - Clock.now()) }
