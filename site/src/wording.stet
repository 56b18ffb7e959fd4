// How figures are written, so that every screen writes them alike.
import zone
import ../../share/charter { CurrentRule }
import ../../share/days { day_name }
import ../../share/figures { Figures, Gap, Revision }
import ../../share/measures { ExactMiles }
import ../../share/performance { Verdict }

pub fn promise(figures: Figures) -> Text {
  terms = figures.charter.terms
  currents = if figures.shows_current_rule() { " {current_rule(terms.currents)}" } else { "" }
  margin = terms.margin.map(knots => ", with a margin of {knots} knots,") else ""
  "Promised {terms.speed} knots{margin} in winds up to force {terms.max_wind} and waves up to {terms.max_waves} m.{currents}"
}

pub table current_rule(rule: CurrentRule) -> Str {
  :ignored    => "Currents are ignored."
  :corrected  => "Currents are corrected for."
  :no_adverse => "No adverse current: a day with the current against the ship doesn't count."
}

// What a day needs, in order to count.
pub fn conditions(figures: Figures) -> Text {
  var parts: List<Text> = ["its wind and waves are both within the limits"]
  if figures.charter.terms.currents is :no_adverse {
    parts.push("its current isn't against the ship")
  }

  if figures.has_days_set_aside() { parts.push("it isn't set aside") }
  "A day counts if {parts.join(", and ")}."
}

pub fn headline(verdict: Verdict?) -> Text {
  match verdict?.outcome {
    none => "No verdict"
    some(:kept) => "Promise kept"
    some(_) => "Promise missed"
  }
}

// Writes a distance or a time with commas, as in 5,412.0.
pub fn amount<D: Decimal>(value: D) -> Text {
  digits = "{value}"
  "{value.to_int(:down).with_commas()}.{digits.cut('.').1 else "0"}"
}

// Writes a distance with all the decimal places that it needs, as in 459.0 or -279.645.
pub fn exact(miles: ExactMiles) -> Text {
  digits = amount(miles.abs())
  var end = digits.size
  while digits[end - 1] == '0' and digits[end - 2] != '.' { end -= 1 }
  "{if miles < 0 { "-" } else { "" }}{digits.first_bytes(end)}"
}

pub fn dollars(count: Int) -> Text { "${count.with_commas()}" }

pub fn summary(found: Verdict?) -> Text {
  verdict = found else return "No verdict"
  match verdict.outcome {
    :kept => "Promise kept at {verdict.speed} kn"
    :missed(lost) => "{amount(lost)} hours lost at {verdict.speed} kn"
    :stood_still => "Promise missed at {verdict.speed} kn"
  }
}

// The ship, its owner and its hirer are in different zones, so times are in UTC.
pub fn moment(at: Moment) -> Text { zone.format("%-d %b %Y, %H:%M UTC", at) }

pub fn report_kind(figures: Figures) -> Text {
  if figures.has_arrived { "Final report" } else { "Interim report" }
}

pub const changed_since_report =
  "The voyage has changed since this report, which keeps the figures that it used."

pub const revised = "The client revised these dates after their weather was entered. The sums use the present figures."

pub fn revision(revised_date: Revision) -> Text {
  Revision { date, first, present } = revised_date
  "{day_name(date)}: was {first?.in_words() else "removed"}, now {present?.in_words() else "removed"}."
}

pub fn skipped(gaps: [Gap]) -> Text { "The log has nothing for {gaps.map(gap_name).join(", ")}." }

fn gap_name(gap: Gap) -> Text {
  if gap.first == gap.last {
    day_name(gap.first)
  } else {
    "{day_name(gap.first)} to {day_name(gap.last)}"
  }
}
