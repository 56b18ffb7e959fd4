// Where a voyage has got to. That's worked out from its figures, so it can't be out of date.
import ./figures { Figures }

// Those that need an analyst come first.
pub table Stage | label: Str             | tone: Literal {
  needs_weather | "Needs weather"        | "warning"
  ready         | "Ready for report"     | "primary"
  changed       | "Changed since report" | "danger"
  under_way     | "Under way"            | "neutral"
  reported      | "Reported"             | "success"
}

// `last_reported` is what the voyage's latest report used.
pub fn stage_of(figures: Figures, last_reported: Figures?) -> Stage {
  // Nobody is told that a voyage is done with while its report is out of date.
  claim if result is :reported { last_reported == figures and figures.has_arrived }

  // Nor does work that's waiting drop out of the analysts' queue.
  claim (result is :needs_weather)
    == any day in figures.days { day.awaits_weather(figures.charter.terms) }
  claim (result is :ready | :changed)
    == (figures.has_arrived and figures.is_complete() and last_reported != figures)

  if figures.awaits_weather() { return :needs_weather }
  if not figures.has_arrived or figures.days.is_empty() { return :under_way }
  if last_reported == figures { return :reported }
  if last_reported?.has_arrived == true { :changed } else { :ready }
}
