// What a voyage's figures come to, and the sums behind that.
import icons { Icon }
import ../../share/figures { Figures }
import ../../share/measures { Knots }
import ../../share/performance { Assessment, Verdict, hire_for }
import ./wording { amount }

pub view VerdictCard(figures: Figures, found: Assessment, caption: Str) {
  live outcome = found.verdict?.outcome

  <div
    class="card verdict"
    class.kept={@outcome == :kept}
    class.missed={@outcome is some(:missed(_) | :stood_still)}
  >
    <div class="headline">
      match @outcome {
        none => <Icon name={icons.cloud_rain_wind}/>
        some(:kept) => <Icon name={icons.circle_check}/>
        some(_) => <Icon name={icons.hourglass}/>
      }
      <hgroup>
        <h2>{wording.headline(found.verdict)}</h2>
        <p>{explanation(figures, found)}</p>
      </hgroup>
      <small class="muted">{caption}</small>
    </div>
    <KeyFigures figures={figures} found={found}/>
  </div>
}

fn explanation(figures: Figures, found: Assessment) -> Text {
  promised = figures.charter.terms.speed
  verdict = found.verdict else return why_no_verdict(figures)
  match verdict.outcome {
    :kept => "In good weather the ship made at least the {promised} knots that were promised."
    :missed(_) if verdict.speed == promised =>
      "In good weather the ship was less than 0.01 knots under its promise."
    :missed(_) => "In good weather the ship was {promised - verdict.speed} knots under its promise."
    :stood_still =>
      "The ship didn't move on any day that counts, so the hours lost can't be worked out."
  }
}

fn why_no_verdict(figures: Figures) -> Text {
  if figures.days.is_empty() { return "There are no days to judge yet." }
  if figures.days.any(day => day.weather is none) {
    return "No day counts so far, and there's weather still to be entered."
  }

  "No day had both its wind and its waves within the limits, so the ship's speed can't be judged."
}

view KeyFigures(figures: Figures, found: Assessment) {
  terms = figures.charter.terms
  lost = found.verdict?.hours_lost()

  <dl class="stats">
    <Figure
      label="Good weather days"
      value="{found.good.days} of {found.whole.days}"
      note="{amount(found.good.miles)} nm in {amount(found.good.hours)} h"
    />
    <Figure
      label="Good weather speed"
      value={found.verdict.map(it => "{it.speed} kn")}
      note="Promised {terms.speed} kn"
    />
    <Figure
      label="Hours lost"
      value={lost.map(hours => "{amount(hours)} h")}
      note="Over all {amount(found.whole.miles)} nm"
    />
    if terms.daily_hire is some(rate) {
      <Figure
        label="Hire for those hours"
        value={lost.map(hours => wording.dollars(hire_for(hours, rate)))}
        note="At {wording.dollars(rate)} a day"
      />
    }
  </dl>
}

view Figure(label: Str, value: Text?, note: Str) {
  <div><dt>{label}</dt><dd>{value else "—"}</dd><dd>{note}</dd></div>
}

// Each step uses only the logged totals, so that a reader can check it on a calculator.
pub view Working(found: Assessment, promised: Knots) {
  Assessment { whole, good, .. } = found
  Verdict { speed, outcome } = found.verdict else return
  (miles, hours, distance) = (amount(good.miles), amount(good.hours), amount(whole.miles))

  <section class="working">
    <h2>"How it's worked out"</h2>
    <ol class="list">
      <Step name="Speed on the days that count" sum="{miles} nm ÷ {hours} h" answer="{speed} kn"/>
      if outcome is :missed(lost) {
        <Step
          name="The whole voyage at that speed"
          sum="{distance} nm × {hours} h ÷ {miles} nm"
          answer="{amount(good.time_for(whole.miles))} h"
        />
        <Step
          name="The whole voyage at the promised speed"
          sum="{distance} nm ÷ {promised} kn"
          answer="{amount(measures.time_for(whole.miles, promised))} h"
        />
        <Step
          name="Hours lost"
          sum="The difference, taken before rounding"
          answer="{amount(lost)} h"
        />
      } else if outcome is :kept {
        <Step name="Hours lost" sum="None, since that's at least {promised} kn" answer="0.00 h"/>
      }
    </ol>
  </section>
}

view Step(name: Str, sum: Str, answer: Str) {
  <li><div>{name}<small>{sum}</small></div><strong class="number">{answer}</strong></li>
}
