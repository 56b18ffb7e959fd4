// What a voyage's figures come to, and the sums behind that.
import icons { Icon }
import ../../share/days { day_name }
import ../../share/figures { Figures }
import ../../share/measures { Miles }
import ../../share/performance { Assessment, Correction, Verdict }
import ../../share/working { Working }
import ./wording { amount }

pub view VerdictCard(figures: Figures, found: Assessment, working: Working, caption: Str) {
  live outcome = found.verdict?.outcome

  <div
    class="card verdict"
    class.kept={@outcome == :kept}
    class.missed={@outcome is some(:missed(_) | :stood_still)}
  >
    <div class="headline">
      match @outcome {
        none => <Icon name={icons.cloud_rain_wind}/>
        some(:kept) => <Icon name={icons.circle_check}/>
        some(_) => <Icon name={icons.hourglass}/>
      }
      <hgroup>
        <h2>{wording.headline(found.verdict)}</h2>
        <p>{explanation(figures, found, working)}</p>
      </hgroup>
      <small class="muted">{caption}</small>
    </div>
    <KeyFigures figures={figures} found={found} working={working}/>
  </div>
}

fn explanation(figures: Figures, found: Assessment, working: Working) -> Text {
  verdict = found.verdict else return why_no_verdict(figures, working)
  target = working.speed_to_meet.map(speed => "the {speed} knots that it had to meet")
  if working.shortfall is some(short) {
    knots = if short.knots == 0 { "less than 0.01" } else { "{short.knots}" }
    "In good weather the ship was {knots} knots under {target else "its promise"}."
  } else if verdict.outcome is :kept {
    promise = "the {figures.charter.terms.speed} knots that were promised"
    "In good weather the ship made at least {target else promise}."
  } else if found.correction is not none {
    "Corrected for currents, the ship made no way over the days that count, so the hours lost can't be worked out."
  } else {
    "The ship didn't move on any day that counts, so the hours lost can't be worked out."
  }
}

fn why_no_verdict(figures: Figures, working: Working) -> Text {
  if figures.days.is_empty() { return "There are no days to judge yet." }
  if working.days.any(day => day.standing is :no_weather | :no_current) {
    return "No day counts so far, and there's weather still to be entered."
  }

  has_adverse = working.days.any(day => day.standing is :adverse_current)
  has_set_aside = working.days.any(day => day.standing is :set_aside)
  "{why_none_counts(has_adverse, has_set_aside)}, so the ship's speed can't be judged."
}

table why_none_counts(has_adverse: Bool, has_set_aside: Bool) -> Str {
  false | false => "No day had both its wind and its waves within the limits"
  true  | false => "Every day within the limits had the current against it"
  false | true  => "Every day within the limits was set aside"
  true  | true  => "Every day within the limits had the current against it or was set aside"
}

view KeyFigures(figures: Figures, found: Assessment, working: Working) {
  terms = figures.charter.terms
  lost = found.verdict?.hours_lost()

  <dl class="stats">
    <Figure
      label="Good weather days"
      value="{found.good.days} of {found.whole.days}"
      note="{good_miles(found)} nm in {amount(found.good.hours)} h{if found.correction is none { "" } else { ", corrected for currents" }}"
    />
    <Figure
      label="Good weather speed"
      value={found.verdict.map(it => "{it.speed} kn")}
      note={
        working.speed_to_meet.map(speed => "Speed to meet {speed} kn")
          else "Promised {terms.speed} kn"
      }
    />
    <Figure
      label="Hours lost"
      value={lost.map(hours => "{amount(hours)} h")}
      note="Over all {amount(found.whole.miles)} nm"
    />
    if terms.daily_hire is some(rate) {
      <Figure
        label="Hire for those hours"
        value={working.hire_lost.map(wording.dollars)}
        note="At {wording.dollars(rate)} a day"
      />
    }
  </dl>
}

// The distance that the good weather speed comes from.
fn good_miles(found: Assessment) -> Text {
  found.correction.map(it => wording.exact(it.miles)) else amount(found.good.miles)
}

view Figure(label: Str, value: Text?, note: Str) {
  <div><dt>{label}</dt><dd>{value else "—"}</dd><dd>{note}</dd></div>
}

// Each step uses only figures that aren't rounded, so that a reader can check it on a calculator.
pub view WorkingSteps(figures: Figures, found: Assessment, working: Working) {
  Assessment { whole, good, .. } = found
  Verdict { speed, outcome } = found.verdict else return
  (miles, hours, distance) = (good_miles(found), amount(good.hours), amount(whole.miles))
  terms = figures.charter.terms
  to_meet = working.speed_to_meet_under(terms)

  <section class="working">
    <h2>"How it's worked out"</h2>
    <ol class="list">
      if terms.margin is some(margin) {
        <Step
          name="Speed to meet"
          sum="{terms.speed} kn promised − {margin} kn margin"
          answer="{to_meet} kn"
        />
      }
      if found.correction is some(correction) {
        <CorrectionSteps
          figures={figures}
          working={working}
          logged={good.miles}
          correction={correction}
        />
      }
      <Step
        name="Speed on the days that count"
        sum={
          if outcome is :stood_still and found.correction is not none {
            "None, since {miles} nm is 0 or less"
          } else {
            "{miles} nm ÷ {hours} h"
          }
        }
        answer="{speed} kn"
      />
      if outcome is :missed(lost) and working.shortfall is some(short) {
        <Step
          name="The whole voyage at that speed"
          sum="{distance} nm × {hours} h ÷ {miles} nm"
          answer="{amount(short.time_taken)} h"
        />
        <Step
          name="The whole voyage at the {if terms.margin is none { "promised speed" } else { "speed to meet" }}"
          sum="{distance} nm ÷ {to_meet} kn"
          answer="{amount(short.time_promised)} h"
        />
        <Step
          name="Hours lost"
          sum="The difference, taken before rounding"
          answer="{amount(lost)} h"
        />
      } else if outcome is :kept {
        <Step name="Hours lost" sum="None, since that's at least {to_meet} kn" answer="0.00 h"/>
      }
    </ol>
  </section>
}

// The correction's terms make one sum, so they're a list and not a table.
view CorrectionSteps(figures: Figures, working: Working, logged: Miles, correction: Correction) {
  Correction { added, miles } = correction

  <li class="correction">
    <div>"Correction for currents, added if against the ship and taken off if with it"</div>
    <strong class="number">"{wording.exact(added)} nm"</strong>
    <ul class="terms">
      for term in correction_terms(figures, working) key term { <li>{term}</li> }
    </ul>
  </li>
  <Step
    name="Corrected distance on those days"
    sum="{amount(logged)} nm {if added < 0 { "−" } else { "+" }} {wording.exact(added.abs())} nm"
    answer="{wording.exact(miles)} nm"
  />
}

// A current that helped is taken off, and one that was against the ship is added.
fn correction_terms(figures: Figures, working: Working) -> List<Text> {
  var terms = List<Text>()
  for i, day in figures.days {
    if working.days[i].correction is not none and day.weather?.current is some(current) {
      sign = if current > 0 { "−" } else { "+" }
      terms.push("{day_name(day.date)}: {sign} ({current.abs()} kn × {day.run.hours} h)")
    }
  }

  terms
}

view Step(name: Str, sum: Str, answer: Str) {
  <li><div>{name}<small>{sum}</small></div><strong class="number">{answer}</strong></li>
}
