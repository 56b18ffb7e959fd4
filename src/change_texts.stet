// How the history words each change. The rules name these too, to say which entry a change needs.
import time
import ../share/charter { Charter }
import ../share/days { Reason, Run, Weather, day_name }
import ../share/measures { DailyHire, Margin }

pub const opened = "Opened the voyage."

// Returns one for each part that differs.
pub fn amended(was: Charter, now: Charter) -> List<Text> {
  // A part that's added to a charter has to be added here too.
  claim result.is_empty() == (was == now)

  (from, to) = (was.terms, now.terms)
  var texts = List<Text>()
  compare(edit texts, "the ship", was.ship, now.ship, name => name)
  compare(edit texts, "the company", was.company, now.company, name => name)
  compare(edit texts, "the port of departure", was.from_port, now.from_port, name => name)
  compare(edit texts, "the port of arrival", was.to_port, now.to_port, name => name)
  compare(edit texts, "the promised speed", from.speed, to.speed, speed => "{speed} kn")
  compare(edit texts, "the margin", from.margin, to.margin, margin_in_words)
  compare(edit texts, "the wind limit", from.max_wind, to.max_wind, wind => "force {wind}")
  compare(edit texts, "the wave limit", from.max_waves, to.max_waves, waves => "{waves} m")
  compare(edit texts, "the rule on currents", from.currents, to.currents, rule => "“{rule.label}”")
  compare(edit texts, "the daily hire", from.daily_hire, to.daily_hire, hire_in_words)
  texts
}

fn compare<T: Equal>(edit texts: List<Text>, what: Str, was: T, now: T, in_words: fn(T) -> Text) {
  if was != now { texts.push(changed(what, in_words(was), in_words(now))) }
}

fn margin_in_words(margin: Margin?) -> Text { margin.map(knots => "{knots} kn") else "none" }

fn hire_in_words(hire: DailyHire?) -> Text { hire.map(rate => "${rate.with_commas()}") else "none" }

pub fn marked(has_arrived: Bool) -> Text {
  if has_arrived { "Marked the ship as arrived." } else { "Marked the ship as still at sea." }
}

// `was` is none for a new day, and `now` for one that's removed.
pub fn of_run(date: time.Date, was: Run?, now: Run?) -> Text {
  describe("Logged", day_name(date), was?.in_words(), now?.in_words())
}

pub fn of_weather(date: time.Date, was: Weather?, now: Weather?) -> Text {
  describe("Entered", "the weather on {day_name(date)}", was?.in_words(), now?.in_words())
}

// `was` is none for a day that's being set aside, and `now` for one that's brought back.
pub fn of_reason(date: time.Date, was: Reason?, now: Reason?) -> Text {
  name = day_name(date)
  match (was, now) {
    (none, some(to)) => "Set {name} aside, as “{to}”."
    (some(from), some(to)) => changed("the reason for setting {name} aside", "“{from}”", "“{to}”")
    (some(from), none) => "Brought back {name}, which was set aside as “{from}”."
    (none, none) => "Left {name} as it was."
  }
}

pub fn issued(number: Int) -> Text { "Issued report {number}." }

fn describe(added: Str, what: Str, was: Text?, now: Text?) -> Text {
  match (was, now) {
    (none, some(to)) => "{added} {what}: {to}."
    (some(from), some(to)) => changed(what, from, to)
    (some(from), none) => "Removed {what}, which had {from}."
    (none, none) => "Left {what} empty."
  }
}

fn changed(what: Str, was: Str, now: Str) -> Text { "Changed {what} from {was} to {now}." }
