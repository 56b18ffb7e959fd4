// How much a client may store. Anyone can join, so one of them mustn't be able to use up the server
// that the others need. Every change adds to its voyage's history, so a limit on that covers all.
// Marking messages as read doesn't, but it keeps just one row for each side.
import ./state { Event, State }

pub const history_is_full: Literal =
  "You've sent as many changes and messages as one voyage can hold. Please contact the firm."

pub const too_many_waiting: Literal =
  "You already have 50 voyages with no weather. Delete one, or wait until an analyst begins one."

// This is enough to log a year, correct each day three times and send a long message every day.
const max_history_bytes = 1_000_000

const max_waiting_voyages = 50

// Roughly the memory that an entry takes, with the row that it's about.
pub fn bytes_for(event: Event) -> Size { 200 + event.text.size + (event.author_name?.size else 0) }

pub fn history_fits(db: State, voyage_id: Str) -> Bool {
  db.events.sum_by(it => it.client_bytes, voyage_id) <= max_history_bytes
}

// A voyage that the firm has begun isn't counted, so a real customer can have any number.
pub fn voyages_fit(db: State, client_id: Str) -> Bool {
  ids = db.voyages.all_with_key(it => it.client, client_id).keys()
  ids.count(id => db.weather.count_under(id) == 0) <= max_waiting_voyages
}
