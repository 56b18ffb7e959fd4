// The rules say what mustn't be saved, so a server that refused everything would keep them. This
// checks that each fair call is accepted and saves what it asked for, in any order of calls.
import calls { Edit, Seen }
import server/scenarios { Reply, TestClient }
import ../share/charter { CurrentRule }
import ../share/days { Day, Reason, Run, Weather }
import ../share/figures { Figures, Revision }
import ../share/measures { Current, Margin, WindForce }
import ./account { joined, signed_in }
import ./history { ShownEvent }
import ./logbook { LogEntry }
import ./main { play }
import ./other_voyages
import ./reports { Basis }
import ./samples { entry, feb, open_voyage, sample_charter }
import ./unfair_days
import ./voyages
import ./weather { WeatherEntry }

type Person = client | analyst | stranger
type DayNumber = Int where 1 <= it <= 2

// There are few of these, so that a day is often put back as it was.
type Sailing = usual | farther | shorter

table Sailing.run(self) -> Run {
  :usual   => Run { miles: 288, hours: 24 }
  :farther => Run { miles: 300, hours: 24 }
  :shorter => Run { miles: 288, hours: 23 }
}

type Flow = blank | against | slack

table Flow.current(self) -> Current? {
  :blank   => none
  :against => -0.5
  :slack   => 0
}

type Cause = canal | convoy

table Cause.reason(self) -> Reason {
  :canal  => "Canal"
  :convoy => "Convoy"
}

type Step =
  | log(DayNumber, Sailing)
  | correct(DayNumber, Sailing)
  | remove(DayNumber)
  | set_wind(DayNumber, WindForce)
  | set_current(DayNumber, Flow)
  | paste(DayNumber, is_calm: Bool, Flow)
  | set_aside(DayNumber, Cause)
  | bring_back(DayNumber)
  | set_limit(WindForce)
  | set_margin(Margin?)
  | set_rule(CurrentRule)
  | set_arrived(Bool)
  | issue
  | rename

type Steps = List<Step> where it.size <= 16

data Model {
  logged: Map<Int, Run> = Map.of([1], day => (day, Sailing.usual.run())),
  at_first_weather: Map<Int, Run> = Map(),
  winds: Map<Int, WindForce> = Map(),
  currents: Map<Int, Current> = Map(),
  reasons: Map<Int, Reason> = Map(),
  limit: WindForce = 4,
  margin: Margin? = none,
  rule: CurrentRule = :ignored,
  has_arrived: Bool = false,
  reports: List<Figures> = [],
}

fn Model.weather_on(self, day: Int) -> Weather? {
  Weather { wind: try @winds.get(day), waves: 1, current: @currents.get(day) }
}

fn pasted_wind(is_calm: Bool) -> WindForce {
  if is_calm { 3 } else { 7 }
}

// Whether a pasted row says nothing that isn't saved already.
fn Model.has_row(self, day: Int, is_calm: Bool, flow: Flow) -> Bool {
  @winds.get(day) == pasted_wind(is_calm)
    and (flow is :blank or @currents.get(day) == flow.current())
}

// A day that isn't logged gets the usual figures, for a call that names it all the same.
fn Model.entry_on(self, day: Int) -> LogEntry {
  LogEntry { date: feb(day), run: @logged.get(day) else Sailing.usual.run() }
}

fn Model.figures(self) -> Figures {
  var charter = sample_charter()
  charter.terms.max_wind = @limit
  charter.terms.margin = @margin
  charter.terms.currents = @rule
  days = [1, 2].filter(day => @logged.has(day)).map(day => Day {
    date: feb(day),
    run: @entry_on(day).run,
    weather: @weather_on(day),
    set_aside: @reasons.get(day),
  })

  revisions = [1, 2]
    .filter(day => @at_first_weather.has(day) and @at_first_weather.get(day) != @logged.get(day))
    .map(day => Revision {
      date: feb(day),
      first: @at_first_weather.get(day),
      present: @logged.get(day),
    })

  Figures { charter, days, has_arrived: @has_arrived, revisions }
}

// The usual speed that the ship's other voyage shows, in hundredths of a knot, if it lists this
// one.
fn Model.usual_speed(self) -> Int? {
  var miles = 0, hours = 0
  for day, run in @logged {
    current = if @rule is :ignored { 0 } else { @currents.get(day)?.units else continue }
    is_calm = @winds.get(day) is some(wind) and wind <= @limit
    if not is_calm or @reasons.has(day) or (@rule is :no_adverse and current < 0) { continue }
    miles += 1_000 * run.miles.units
    if @rule is :corrected { miles -= current * run.hours.units }
    hours += run.hours.units
  }

  if hours == 0 { return none }
  (2 * miles + hours) / (2 * hours)
}

fn Model.allows(self, person: Person, step: Step) -> Bool {
  match step {
    :log(day, _) => person is :client and not @logged.has(day)
    :correct(day, _) => person is :client and @logged.has(day)
    :remove(_) | :set_arrived(_) => person is :client
    :set_wind(day, _) => person is :analyst and @logged.has(day)
    :set_current(day, flow) => {
      is_removal = flow is :blank and @currents.has(day)
      person is :analyst and @logged.has(day) and @winds.has(day) and not is_removal
    }
    :paste(day, is_calm, flow) => {
      fills_in = @winds.get(day) == pasted_wind(is_calm) and not @currents.has(day)
      is_new = @logged.has(day) and (not @winds.has(day) or fills_in)
      person is :analyst and (is_new or @has_row(day, is_calm, flow))
    }
    :set_aside(day, _) => person is :analyst and @logged.has(day) and @winds.has(day)
    :bring_back(day) => person is :analyst and (@logged.has(day) or not @reasons.has(day))
    :set_limit(_) | :set_margin(_) | :set_rule(_) =>
      person is :analyst or (person is :client and @winds.is_empty())
    :rename => true
    :issue => {
      days = @figures().days
      has_currents = @rule is :ignored or days.all(day => day.weather?.current is not none)
      person is :analyst
        and days.size > 0
        and days.all(day => day.weather is not none)
        and has_currents
    }
  }
}

fn Model.after(self, step: Step) -> Model {
  var next = copy self
  match step {
    :log(day, sailing) | :correct(day, sailing) => next.logged[day] = sailing.run()
    :remove(day) => _ = next.logged.swap_remove(day)
    :set_wind(day, wind) => {
      if not @winds.has(day) { next.at_first_weather[day] = @entry_on(day).run }
      next.winds[day] = wind
    }
    :set_current(day, flow) => if flow.current() is some(knots) { next.currents[day] = knots }
    :paste(day, is_calm, flow) =>
      next = @after(:set_wind(day, pasted_wind(is_calm))).after(:set_current(day, flow))
    :set_aside(day, cause) => next.reasons[day] = cause.reason()
    :bring_back(day) => _ = next.reasons.swap_remove(day)
    :set_limit(limit) => next.limit = limit
    :set_margin(margin) => next.margin = margin
    :set_rule(rule) => next.rule = rule
    :set_arrived(has_arrived) => next.has_arrived = has_arrived
    :issue => next.reports.push(@figures())
    :rename => {}
  }

  next
}

fn Model.send(self, caller: TestClient, id: Str, step: Step) -> Reply {
  next = @after(step)
  match step {
    :log(day, _) => caller.post_call(Server.logbook.add(id, next.entry_on(day)))
    :correct(day, sailing) => {
      change = Edit.of(@entry_on(day).run, sailing.run())
      caller.post_call(Server.logbook.correct(id, feb(day), change))
    }
    :remove(day) => caller.post_call(Server.logbook.remove(id, Seen.of(@entry_on(day))))
    :set_wind(day, _) => {
      change = Edit.of(@weather_on(day), next.weather_on(day))
      caller.post_call(Server.weather.set(id, feb(day), change))
    }
    :set_current(day, flow) => {
      typed = @weather_on(day).map(saved => Weather { ..saved, current: flow.current() })
      caller.post_call(Server.weather.set(id, feb(day), Edit.of(@weather_on(day), typed)))
    }
    :paste(day, is_calm, flow) => {
      row = Weather { wind: pasted_wind(is_calm), waves: 1, current: flow.current() }
      caller.post_call(Server.weather.add_all(id, [WeatherEntry { date: feb(day), weather: row }]))
    }
    :set_aside(day, cause) => {
      change = Edit<Reason?>.of(@reasons.get(day), cause.reason())
      caller.post_call(Server.unfair_days.set_aside(id, feb(day), change))
    }
    :bring_back(day) => {
      seen = Seen<Reason?>.of(@reasons.get(day))
      caller.post_call(Server.unfair_days.bring_back(id, feb(day), seen))
    }
    :set_limit(_) | :set_margin(_) | :set_rule(_) => {
      change = Edit.of(@figures().charter, next.figures().charter)
      caller.post_call(Server.voyages.amend(id, change))
    }
    :set_arrived(has_arrived) => caller.post_call(Server.logbook.set_arrived(id, has_arrived))
    :issue => {
      basis = Basis { figures: @figures(), earlier_reports: @reports.size }
      caller.post_call(Server.reports.issue(id, Seen.of(basis), "After {@reports.size} others"))
    }
    :rename => {
      name = caller.send(Server.account.my_name())
      caller.post_call(Server.account.rename(Edit.of(name, "{name}+")))
    }
  }
}

// Gives the oldest first.
fn as_read(entries: [ShownEvent]) -> List<Text> {
  entries.reversed().map(it => "{it.number} {it.at} {it.author} {it.is_by_client} {it.text}")
}

test "the server agrees with a plain model of a voyage" (steps: Steps) with scenarios {
  set_time_limit(3m)
  play(() => compare_with_model(steps))
}

// Few runs of the test above fit in its time, and they seldom get this far.
test "the server agrees with the model on any two changes to a day with weather" with scenarios {
  set_time_limit(3m)
  changes: List<Step> = [
    :remove(1), :log(1, :usual), :log(1, :farther), :correct(1, :usual), :correct(1, :shorter),
  ]
  (first, second) = (changes[each(0, 4)], changes[each(0..changes.size)])
  play(() => compare_with_model([
    :log(2, :usual), :correct(2, :farther), :set_wind(2, 3), :set_wind(1, 3), :set_limit(5),
    :correct(2, :usual), first, :set_wind(1, 2), :issue, second, :issue,
  ]))
}

test "the server agrees with the model on any two changes to a current or a day set aside"
    with scenarios {
  set_time_limit(3m)
  changes: List<Step> = [
    :set_current(1, :against),
    :set_aside(1, :canal),
    :remove(1),
    :set_current(1, :blank),
    :paste(1, is_calm: true, :blank),
    :paste(1, is_calm: true, :slack),
    :paste(1, is_calm: false, :slack),
    :set_aside(1, :convoy),
    :bring_back(1),
  ]
  (first, second) = (changes[each(0..3)], changes[each(0..changes.size)])
  play(() => compare_with_model([
    :set_rule(:corrected),
    :set_wind(1, 3),
    :set_margin(0.5),
    first,
    :issue,
    second,
    :log(1, :usual),
    :set_wind(1, 2),
    :issue,
  ]))
}

fn compare_with_model(steps: [Step]) {
  callers = [joined("ann"), signed_in("admin"), joined("bo")]
  (ann, id) = (callers[0], open_voyage(callers[0]))
  other_id = open_voyage(ann)
  ann.send(Server.logbook.add(id, entry(feb(1), 288)))
  var model = Model {}, changes = 2, read_so_far = ann.send(Server.history.list(id))
  for step in steps {
    // Everyone tries every step.
    for person in Person.all {
      is_allowed = model.allows(person, step)
      status = model.send(callers[Int(person)], id, step).status()
      expect if is_allowed { status == 200 } else { 400 <= status < 500 }
      if is_allowed and model.after(step) != model {
        model = model.after(step)
        changes += 1
      }

      expect ann.send(Server.voyages.one(id)).figures == model.figures()
    }

    expect ann.send(Server.other_voyages.list(other_id))?.usual_speed.units == model.usual_speed()

    // Whatever anyone does, the entries that the client has read still say what they did.
    entries = ann.send(Server.history.list(id))
    expect as_read(entries)[..read_so_far.size] == as_read(read_so_far)
    read_so_far = entries
  }

  expect read_so_far.size == changes
  for i, figures in model.reports {
    expect ann.send(Server.reports.one(id, i + 1)).report.figures == figures
  }
}
