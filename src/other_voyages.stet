// How the same ship did on its other voyages.
import time
import unicode
import server/backend { User }
import ../share/measures { ExactMiles, Hours, Knots }
import ../share/performance { Assessment }
import ./access { Pass }
import ./state { State }

const max_listed = 5

pub data OtherVoyage {
  key id: Text,
  route: Text,
  first_date: time.Date,
  opened_at: Moment,
  found: Assessment,
  is_another_clients: Bool,  // Only an analyst is ever sent one of those.
}

pub data OtherVoyages { voyages: List<OtherVoyage>, usual_speed: Knots }

// Returns none if there's nothing to list. Several clients may hire the same ship, so this starts
// from the voyages that the user may see.
export query list(user: User, db: State, id: Text) -> OtherVoyages? {
  shown = access.pass_for(db, user, id)
  ship = ship_key(db, shown)
  passes = access.all_passes(db, user).filter(pass => pass.id != id and ship_key(db, pass) == ship)
  voyages = latest(passes.filter_map(pass => line_for(db, pass, shown.client_id())))
  if voyages.is_empty() { return none }
  OtherVoyages { usual_speed: usual_speed(voyages), voyages }
}

fn ship_key(db: State, pass: Pass) -> Text { unicode.name_key(pass.voyage(db).charter.ship) }

// Returns none unless the voyage has a verdict.
fn line_for(db: State, pass: Pass, client_id: Str) -> OtherVoyage? {
  figures = pass.figures(db)
  found = figures.assess()
  if found.verdict is none { return none }
  OtherVoyage {
    id: pass.id,
    route: figures.charter.route(),
    first_date: figures.days[0].date,
    opened_at: pass.voyage(db).opened_at,
    found,
    is_another_clients: pass.client_id() != client_id,
  }
}

fn latest(voyages: [OtherVoyage]) -> List<OtherVoyage> {
  var newest_first = voyages.sorted_by(voyage => (voyage.first_date, voyage.opened_at)).reversed()
  newest_first.truncate(max_listed)
  newest_first
}

fn usual_speed(voyages: [OtherVoyage]) -> Knots {
  miles = voyages.sum(voyage => max(voyage.found.good_miles().units, 0))
  hours = voyages.sum(voyage => voyage.found.good.hours.units)
  measures.speed(ExactMiles.units(miles), Hours.units(hours))
}
