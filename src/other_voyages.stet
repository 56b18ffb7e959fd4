// How the same ship did on its other voyages.
import time
import unicode
import server/backend { User }
import ../share/measures { ExactMiles, Hours, Knots }
import ../share/performance { Assessment, is_nearest }
import ./access { Pass }
import ./state { State }

const max_listed = 5

pub data OtherVoyage {
  key id: Text,
  route: Text,
  first_date: time.Date,
  opened_at: Moment,
  found: Assessment,
  is_another_clients: Bool,  // Only an analyst is ever sent one of those.
}

pub data OtherVoyages { voyages: List<OtherVoyage>, usual_speed: Knots }

// Returns none if there's nothing to list. Several clients may hire the same ship, so this starts
// from the voyages that the user may see.
export query list(user: User, db: State, id: Text) -> OtherVoyages? {
  claim if succeeds and result is some(others) {
    1 <= others.voyages.size <= 5
      and are_latest_first(others.voyages)
      and is_usual_speed(others.usual_speed, others.voyages)
  }

  claim if succeeds {
    lines = result?.voyages else []
    (here, visible) = (access.pass_for(db, user, id), access.all_passes(db, user))
    are_all_true(lines, db, here, visible) and is_none_missing(lines, db, here, visible)
  }

  shown = access.pass_for(db, user, id)
  voyages = latest(all_lines(db, shown, access.all_passes(db, user)))
  if voyages.is_empty() { return none }
  OtherVoyages { usual_speed: usual_speed(voyages), voyages }
}

pub fn all_lines(db: State, shown: Pass, visible: [Pass]) -> List<OtherVoyage> {
  claim are_all_true(result, db, shown, visible)
  claim every pass in visible {
    if belongs(db, shown, pass) {
      any line in result { line.is_true_to(db, pass) }
    }
  }

  // These are two steps so that src/same_rows.stet can compare two stores a voyage at a time.
  ship = ship_key(db, shown)
  visible.map(pass => line_for(db, shown, ship, pass)).filter_map(line => line)
}

pub fn ship_key(db: State, pass: Pass) -> Text { unicode.name_key(pass.voyage(db).charter.ship) }

// Returns none unless `pass` is for another voyage of that ship, which has a verdict.
pub fn line_for(db: State, shown: Pass, ship: Str, pass: Pass) -> OtherVoyage? {
  if pass.id == shown.id or ship_key(db, pass) != ship { return none }
  figures = pass.figures(db)
  found = figures.assess()
  if found.verdict is none { return none }
  OtherVoyage {
    id: pass.id,
    route: figures.charter.route(),
    first_date: figures.days[0].date,
    opened_at: pass.voyage(db).opened_at,
    found,
    is_another_clients: pass.client_id() != shown.client_id(),
  }
}

fn latest(voyages: [OtherVoyage]) -> List<OtherVoyage> {
  claim result.size == min(voyages.size, 5) and are_latest_first(result)
  claim every listed in result {
    any voyage in voyages { identical(voyage, listed) }
  }

  // A voyage is only left out for five that are no earlier.
  claim every voyage in voyages {
    (any listed in result { identical(voyage, listed) })
      or (result.size == 5 and not result[4].is_before(voyage.first_date, voyage.opened_at))
  }

  var newest_first = voyages.sorted_by(voyage => (voyage.first_date, voyage.opened_at)).reversed()
  newest_first.truncate(max_listed)
  newest_first
}

fn usual_speed(voyages: [OtherVoyage]) -> Knots {
  claim is_usual_speed(result, voyages)

  miles = voyages.sum(voyage => max(voyage.found.good_miles().units, 0))
  hours = voyages.sum(voyage => voyage.found.good.hours.units)
  measures.speed(ExactMiles.units(miles), Hours.units(hours))
}

// ## What the claims mean

// Each line is for another voyage of the same ship, which the user may see.
spec fn are_all_true(lines: [OtherVoyage], db: State, shown: Pass, visible: [Pass]) -> Bool {
  every line in lines {
    any pass in visible { belongs(db, shown, pass) and line.is_true_to(db, pass) }
  }
}

// Such a voyage is only left out for five that are no earlier.
spec fn is_none_missing(lines: [OtherVoyage], db: State, shown: Pass, visible: [Pass]) -> Bool {
  every pass in visible {
    if belongs(db, shown, pass) {
      (any line in lines { line.id == pass.id })
        or (lines.size == 5
          and not lines[4].is_before(pass.figures(db).days[0].date, pass.voyage(db).opened_at))
    }
  }
}

spec fn belongs(db: State, shown: Pass, other: Pass) -> Bool {
  other.id != shown.id
    and unicode.name_key(other.voyage(db).charter.ship)
      == unicode.name_key(shown.voyage(db).charter.ship)
    and other.figures(db).assess().verdict is not none
}

// A voyage's own screen shows `assess` of these same figures.
spec fn OtherVoyage.is_true_to(self, db: State, pass: Pass) -> Bool {
  figures = pass.figures(db)
  @id == pass.id
    and identical(@found, figures.assess())
    and @route == figures.charter.route()
    and @first_date == figures.days.first()?.date
    and @opened_at == pass.voyage(db).opened_at
}

spec fn OtherVoyage.is_before(self, first_date: time.Date, opened_at: Moment) -> Bool {
  @first_date < first_date or (@first_date == first_date and @opened_at < opened_at)
}

spec fn are_latest_first(voyages: [OtherVoyage]) -> Bool {
  every i in 1..voyages.size {
    not voyages[i - 1].is_before(voyages[i].first_date, voyages[i].opened_at)
  }
}

spec fn is_usual_speed(speed: Knots, voyages: [OtherVoyage]) -> Bool {
  miles = voyages.sum(voyage => miles_given(voyage.found))
  is_nearest(speed.units, miles, voyages.sum(voyage => voyage.found.good.hours.units))
}

// In ten-thousandths of a mile.
spec fn miles_given(found: Assessment) -> Int {
  miles = found.correction?.miles.units else (1_000 * found.good.miles.units)
  if miles < 0 { 0 } else { miles }
}
