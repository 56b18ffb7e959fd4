// What the server saves. Rows are held in memory, and each change is synced to a log on disk before
// the reply is sent.
part recording
part rules

import time
import server/members
import server/private_rows { Private, Reader }
import server/saved_state
import server/store
import ../share/charter { Charter }
import ../share/days { Day, Reason, Run, Weather }
import ../share/figures { Figures, Revision }
import ../share/report { Report }
import ../share/working { work_out }
import ./first_reports { ReportV1 }
import ./limits
import ./roles { Role }

// A form shows the message that follows each `where`.
pub type UserName = Text
  where not it.is_blank() and it.char_count() <= 100, "Enter a name of up to 100 characters."

// A row isn't sent to the page as it is, so a field that's added to one stays on the server.
pub data Voyage { charter: Charter, opened_at: Moment, has_arrived: Bool = false }
pub data RunRow { run: Run }
pub data FirstRunRow { run: Run? }
pub data WeatherRow { weather: Weather, set_aside: Reason? = none }
pub data ReportRow { report: Report }

pub data Event {
  at: Moment,
  author_id: Text,
  author_name: UserName? = none,  // As it was then. The first releases didn't save this.
  is_message: Bool,
  text: Text,
}

// One side has read its voyage's history as far as the entry with this number.
pub data ReadMark { through: Int }

pub ReportRow is store.Row {
  version = 2
  fn upgrade(take old: ReportRowV1) -> ReportRow { ReportRow { report: old.report.with_working() } }
}

data ReportRowV1 { report: ReportV1 }
pub ReportRowV1 is store.Row

pub data VoyageIndexes { client: store.Index<Text> }

pub VoyageIndexes is store.Indexes<Text, Private<Voyage>> {
  fn add_keys(edit self, _id: Text, voyage: Private<Voyage>) { @client.add(voyage.owner) }
}

// Both are by voyage. The analysts' entries don't use up a client's room.
pub data EventIndexes { client_bytes: store.Index<Text>, messages: store.Index<Text> }

pub EventIndexes is store.Indexes<(Text, Int), Private<Event>> {
  fn add_keys(edit self, key: (Text, Int), stored: Private<Event>) {
    event = stored.read_for_index(@client_bytes)
    if event.author_id == stored.owner { @client_bytes.add_amount(key.0, limits.bytes_for(event)) }
    if event.is_message { @messages.add(key.0) }
  }
}

// Each private row's owner is the client whose voyage it's about, and its key begins with the
// voyage's id.
pub type State {
  // By user id. Show these to others, and not email addresses.
  pub names: store.Table<Text, UserName> = store.Table(),
  // By the id of someone who was invited to a staff role, the id of the admin who offered it.
  pub offers: store.Table<Text, Text> = store.Table(),
  pub voyages: store.Table<Text, Private<Voyage>, store.InMemory, VoyageIndexes> = store.Table(),
  pub runs: store.Table<(Text, time.Date), Private<RunRow>> = store.Table(),
  // Whether a date is set aside is kept with its weather, so the same rules cover both.
  pub weather: store.Table<(Text, time.Date), Private<WeatherRow>> = store.Table(),
  // What the log had for a date when it got its weather. That's saved as the log first changes from
  // it, so weather from before this table was added needs nothing done to it.
  pub first_runs: store.Table<(Text, time.Date), Private<FirstRunRow>> = store.Table(),
  pub reports: store.Table<(Text, Int), Private<ReportRow>> = store.Table(),
  pub events: store.Table<(Text, Int), Private<Event>, store.InMemory, EventIndexes> =
    store.Table(),
  // By voyage, and the name of a Side. The analysts share one.
  pub read_marks: store.Table<(Text, Text), Private<ReadMark>> = store.Table(),
}

pub State is store.Tables

pub const database = saved_state.Database<State>.new()

// Users sign in with an email address that they've shown is theirs. Their session is in a cookie.
pub const store_options: saved_state.Options = saved_state.Options {
  members: members.Options {
    token_transport: :cookie,
    names: :confirmed_emails,
    // This lets an admin who leaves be removed by another.
    top_role: Role.admin.rank(),
  },
}

// Returns none unless the reader is for the voyage's client.
pub fn State.figures(self, reader: Reader, voyage_id: Str) -> Figures? {
  spec saved = @voyages.row(voyage_id)?.read(reader)
  claim result?.charter == saved?.charter and result?.has_arrived == saved?.has_arrived
  claim if result is some(found) { @are_days_of(reader, voyage_id, found.days) }
  claim if result is some(found) { @are_revisions_of(reader, voyage_id, found.revisions) }

  stored = try @voyages.get(voyage_id)
  voyage = try stored.read(reader)
  days = @runs.all().under(voyage_id).to_list().map(((key, row)) => {
    found = @weather.get(key).map(sealed => unseal(sealed, reader))
    run = unseal(row, reader).run
    Day { date: key.1, run, weather: found?.weather, set_aside: found?.set_aside }
  })

  revisions = @revisions(reader, voyage_id)
  Figures { charter: voyage.charter, days, has_arrived: voyage.has_arrived, revisions }
}

fn State.revisions(self, reader: Reader, voyage_id: Str) -> List<Revision> {
  claim @are_revisions_of(reader, voyage_id, result)

  changed_once = @first_runs.all().under(voyage_id).to_list().map(((key, row)) => Revision {
    date: key.1,
    first: unseal(row, reader).run,
    present: @runs.get(key).map(found => unseal(found, reader).run),
  })

  prove every j in 0..changed_once.size {
    every i in 0..j { changed_once[i].date < changed_once[j].date }
  }

  prove every date: time.Date {
    if @first_runs.row((voyage_id, date)) is not none {
      any revision in changed_once { revision.date == date }
    }
  }

  prove every revision in changed_once { @is_as_saved(reader, voyage_id, revision) }
  revised = changed_once.filter(revision => revision.first != revision.present)
  prove every j in 0..revised.size {
    every i in 0..j { revised[i].date < revised[j].date }
  }

  revised
}

// Each date in the voyage's log comes once, in order, with what's saved for that date.
pub spec fn State.are_days_of(self, reader: Reader, voyage_id: Str, days: [Day]) -> Bool {
  has_every_date = every date: time.Date {
    if @runs.row((voyage_id, date)) is not none {
      any day in days { day.date == date }
    }
  }

  are_in_order = every i in 1..days.size { days[i - 1].date < days[i].date }
  are_as_saved = every day in days {
    @runs.row((voyage_id, day.date))?.read(reader)?.run == day.run
      and @weather.row((voyage_id, day.date))?.read(reader)?.weather == day.weather
      and @weather.row((voyage_id, day.date))?.read(reader)?.set_aside == day.set_aside
  }

  has_every_date and are_in_order and are_as_saved
}

// Each date whose log differs from its first figures comes once, in order, and no other does.
pub spec fn State.are_revisions_of(
  self,
  reader: Reader,
  voyage_id: Str,
  revisions: [Revision],
) -> Bool {
  has_every_date = every date: time.Date {
    if @first_runs.row((voyage_id, date))?.read(reader) is some(first)
        and first.run != @runs.row((voyage_id, date))?.read(reader)?.run {
      any revision in revisions { revision.date == date }
    }
  }

  are_in_order = every i in 1..revisions.size { revisions[i - 1].date < revisions[i].date }
  are_as_saved = every revision in revisions {
    @is_as_saved(reader, voyage_id, revision) and revision.first != revision.present
  }

  has_every_date and are_in_order and are_as_saved
}

spec fn State.is_as_saved(self, reader: Reader, voyage_id: Str, revision: Revision) -> Bool {
  @first_runs.row((voyage_id, revision.date))?.read(reader) is some(first)
    and first.run == revision.first
    and @runs.row((voyage_id, revision.date))?.read(reader)?.run == revision.present
}

pub fn unseal<T: Copy + Owned>(stored: Private<T>, reader: Reader) -> T {
  stored.read(reader) else panic("a voyage's rows belong to its client")
}
