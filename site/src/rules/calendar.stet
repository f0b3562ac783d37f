// The story's time, which is counted in minutes from today. The past is negative.
import json { Json }

pub const today = 0
pub const hour = 60
pub const day = 24 * hour
pub const week = 7 * day
pub const month = 30 * day
pub const year = 365 * day

// How far from today a swing carries her, from the lowest to the highest.
pub table Reach | minutes: Int | span: Str      | short_span: Str {
  hour          | hour         | "an hour"      | "1 hr"
  week          | week         | "a week"       | "1 wk"
  year          | year         | "a year"       | "1 yr"
  ten_years     | 10 * year    | "ten years"    | "10 yr"
  thirty_years  | 30 * year    | "thirty years" | "30 yr"
  sixty_years   | 60 * year    | "sixty years"  | "60 yr"
}

pub Reach is Json

// Every swing leaves today, and a higher one goes further.
claim every low: Reach {
  low.minutes > 0 and every high: Reach { (Int(low) < Int(high)) == (low.minutes < high.minutes) }
}

pub fn Reach.higher(self) -> Reach? { Reach.all.get(Int(self) + 1) }

pub fn Reach.lower(self) -> Reach? { Reach.all.get(Int(self) - 1) }

// Words such as "3 days ago" or "In 8 years", to the nearest whole unit.
pub fn describe(time: Int) -> Text {
  if time == today { return "Today" }
  if time < today { "{length_of(-time)} ago" } else { "In {length_of(time)}" }
}

fn length_of(minutes: Int) -> Text {
  (unit, name) = unit_for(minutes)
  ((minutes + unit / 2) / unit).with_noun(name, "{name}s")
}

fn unit_for(minutes: Int) -> (Int, Str) {
  if minutes >= year { return (year, "year") }
  if minutes >= month { return (month, "month") }
  if minutes >= day { return (day, "day") }
  if minutes >= hour { (hour, "hour") } else { (1, "minute") }
}

expect describe(today) == "Today"
expect describe(-40) == "40 minutes ago"
expect describe(hour) == "In 1 hour"
expect describe(-3 * day) == "3 days ago"
expect describe(8 * month) == "In 8 months"
expect describe(-10 * year + day) == "10 years ago"
expect Reach.hour.lower() is none and Reach.sixty_years.higher() is none
expect Reach.week.lower() == Reach.hour and Reach.week.higher() == Reach.year

test "each swing goes as far as its words say" {
  expect Reach.all.map(reach => (reach.minutes, reach.span, reach.short_span)) == [
    (60, "an hour", "1 hr"), (10_080, "a week", "1 wk"), (525_600, "a year", "1 yr"),
    (5_256_000, "ten years", "10 yr"), (15_768_000, "thirty years", "30 yr"),
    (31_536_000, "sixty years", "60 yr"),
  ]
}
