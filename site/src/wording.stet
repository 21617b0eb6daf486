// How amounts and times are put into words.
import locale
import time
import ../../share/units
import ../../share/units { AcreFeet, Minute }

pub const catching = "The next gate catches the water left in the ditch"

pub fn figure(amount: AcreFeet) -> Text { locale.number(amount, decimals: 2) }
pub fn acre_feet(cubic_feet: Size) -> Text { figure(units.acre_feet(cubic_feet)) }
pub fn volume(cubic_feet: Size) -> Text { "{acre_feet(cubic_feet)} ac-ft" }

pub fn percent_of(part: Int, whole: Int) -> F64 {
  if whole == 0 { 0.0 } else { 100.0 * F64(part) / F64(whole) }
}

pub fn percent(part: Int, whole: Int) -> Text { "{percent_of(part, whole).to_fixed(1)}%" }

// Turns are reckoned in hours, even those that last for over a day.
pub fn length(minutes: Int) -> Text {
  match (minutes / 60, minutes % 60) {
    (0, rest) => "{rest}m"
    (hours, 0) => "{hours}h"
    (hours, rest) => "{hours}h {rest}m"
  }
}

pub fn date_and_time(at: Minute) -> Text {
  moment = units.moment_of(at)
  "{locale.moment_date(moment, :month_and_day)}, {locale.moment_time(moment)}"
}

// As short as it can be and still be clear: "4:05 PM" today, and "Tue 4:05 PM" within the week.
pub fn when(at: Minute, now: Minute) -> Text {
  moment = units.moment_of(at)
  match days_apart(at, now) {
    0 => locale.moment_time(moment)
    1..=5 => "{locale.moment_date(moment, :short_weekday)} {locale.moment_time(moment)}"
    else => date_and_time(at)
  }
}

fn days_apart(a: Minute, b: Minute) -> Int { time.days_between(day_of(a), day_of(b)).abs() }

fn day_of(at: Minute) -> time.Date {
  locale.local_date(units.moment_of(at)) else time.date(units.moment_of(at))
}
