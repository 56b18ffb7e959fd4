// The rules say what mustn't be saved, so a server that refused everything would keep them. This
// checks that each fair call is accepted and saves what it asked for, in any order of calls.
import calls { Edit, Seen }
import server/scenarios { Reply, TestClient }
import ../share/days { Day, Weather }
import ../share/figures { Figures }
import ../share/measures { WindForce }
import ./account { joined, signed_in }
import ./history { ShownEvent }
import ./logbook
import ./main { play }
import ./reports { Basis }
import ./samples { entry, feb, open_voyage, sample_charter }
import ./voyages
import ./weather

type Person = client | analyst | stranger
type DayNumber = Int where 1 <= it <= 2

type Step =
  | log(DayNumber)
  | remove(DayNumber)
  | set_wind(DayNumber, WindForce)
  | set_limit(WindForce)
  | set_arrived(Bool)
  | issue
  | rename

type Steps = List<Step> where it.size <= 16

data Model {
  logged: Set<Int> = Set.of([1]),
  winds: Map<Int, WindForce> = Map(),
  limit: WindForce = 4,
  has_arrived: Bool = false,
  reports: List<Figures> = [],
}

fn Model.weather_on(self, day: Int) -> Weather? { Weather { wind: try @winds.get(day), waves: 1 } }

fn Model.figures(self) -> Figures {
  var charter = sample_charter()
  charter.terms.max_wind = @limit
  days = [1, 2]
    .filter(day => @logged.has(day))
    .map(day => Day { date: feb(day), run: entry(day, 288).run, weather: @weather_on(day) })

  Figures { charter, days, has_arrived: @has_arrived }
}

fn Model.allows(self, person: Person, step: Step) -> Bool {
  match step {
    :log(day) => person is :client and not @logged.has(day)
    :remove(_) | :set_arrived(_) => person is :client
    :set_wind(day, _) => person is :analyst and @logged.has(day)
    :set_limit(_) => person is :analyst or (person is :client and @winds.is_empty())
    :rename => true
    :issue => {
      days = @figures().days
      person is :analyst and days.size > 0 and days.all(day => day.weather is not none)
    }
  }
}

fn Model.after(self, step: Step) -> Model {
  var next = copy self
  match step {
    :log(day) => _ = next.logged.add(day)
    :remove(day) => _ = next.logged.swap_remove(day)
    :set_wind(day, wind) => next.winds[day] = wind
    :set_limit(limit) => next.limit = limit
    :set_arrived(has_arrived) => next.has_arrived = has_arrived
    :issue => next.reports.push(@figures())
    :rename => {}
  }

  next
}

fn Model.send(self, caller: TestClient, id: Str, step: Step) -> Reply {
  next = @after(step)
  match step {
    :log(day) => caller.post_call(Server.logbook.add(id, entry(day, 288)))
    :remove(day) => caller.post_call(Server.logbook.remove(id, Seen.of(entry(day, 288))))
    :set_wind(day, _) => {
      change = Edit.of(@weather_on(day), next.weather_on(day))
      caller.post_call(Server.weather.set(id, feb(day), change))
    }
    :set_limit(_) => {
      change = Edit.of(@figures().charter, next.figures().charter)
      caller.post_call(Server.voyages.amend(id, change))
    }
    :set_arrived(has_arrived) => caller.post_call(Server.logbook.set_arrived(id, has_arrived))
    :issue => {
      basis = Basis { figures: @figures(), earlier_reports: @reports.size }
      caller.post_call(Server.reports.issue(id, Seen.of(basis), "After {@reports.size} others"))
    }
    :rename => {
      name = caller.send(Server.account.my_name())
      caller.post_call(Server.account.rename(Edit.of(name, "{name}+")))
    }
  }
}

// Gives the oldest first.
fn as_read(entries: [ShownEvent]) -> List<Text> {
  entries.reversed().map(it => "{it.number} {it.at} {it.author} {it.is_by_client} {it.text}")
}

test "the server agrees with a plain model of a voyage" (steps: Steps) with scenarios {
  set_time_limit(3m)
  play(() => {
    callers = [joined("ann"), signed_in("admin"), joined("bo")]
    (ann, id) = (callers[0], open_voyage(callers[0]))
    ann.send(Server.logbook.add(id, entry(1, 288)))
    var model = Model {}, changes = 2, read_so_far = ann.send(Server.history.list(id))
    for step in steps {
      // Everyone tries every step.
      for person in Person.all {
        is_allowed = model.allows(person, step)
        status = model.send(callers[Int(person)], id, step).status()
        expect if is_allowed { status == 200 } else { 400 <= status < 500 }
        if is_allowed and model.after(step) != model {
          model = model.after(step)
          changes += 1
        }

        expect ann.send(Server.voyages.one(id)).figures == model.figures()
      }

      // Whatever anyone does, the entries that the client has read still say what they did.
      entries = ann.send(Server.history.list(id))
      expect as_read(entries)[..read_so_far.size] == as_read(read_so_far)
      read_so_far = entries
    }

    expect read_so_far.size == changes
    for i, figures in model.reports {
      expect ann.send(Server.reports.one(id, i + 1)).report.figures == figures
    }
  })
}
