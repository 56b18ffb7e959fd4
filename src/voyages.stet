// Showing, opening, amending and deleting voyages.
import calls { Edit, Seen }
import codec
import time
import server/backend { After, Staff, Tx, User }
import server/private_rows { Private }
import ../share/charter { Charter }
import ../share/figures { Figures }
import ../share/performance { Assessment }
import ../share/stage { Stage, stage_of }
import ./access { Action, Pass }
import ./account
import ./change_texts
import ./history
import ./reports { ListedReport }
import ./state { database, State, Voyage }

pub data ListedVoyage {
  key id: Text,
  charter: Charter,
  client: Text,
  opened_at: Moment,
  first_date: time.Date?,
  found: Assessment,
  stage: Stage,
  has_message: Bool,
}

pub data VoyageList { voyages: List<ListedVoyage>, may_open: Bool }

// Gives the newest voyages first.
export query list(user: User, db: State) -> VoyageList {
  voyages = all_listed(db, access.all_passes(db, user))
  VoyageList {
    voyages: voyages.sorted_by(voyage => voyage.opened_at).reversed(),
    may_open: access.may_open_voyages(user),
  }
}

pub fn all_listed(db: State, passes: [Pass]) -> List<ListedVoyage> {
  passes.map(pass => listed(db, pass))
}

pub fn listed(db: State, pass: Pass) -> ListedVoyage {
  figures = pass.figures(db)
  ListedVoyage {
    id: pass.id,
    charter: figures.charter,
    client: account.name_of(db, pass.client_id()),
    opened_at: pass.voyage(db).opened_at,
    first_date: figures.days.first()?.date,
    found: figures.assess(),
    has_message: history.has_message_for(db, pass),
    stage: stage_of(figures, pass.last_reported(db)),
  }
}

pub data ShownVoyage {
  id: Text,
  client: Text,
  figures: Figures,
  reports: List<ListedReport>,
  is_reported: Bool,  // Whether the latest report has these figures.
  stage: Stage,
  has_message: Bool,
  allowed: List<Action>,
}

export query one(user: User, db: State, id: Text) -> ShownVoyage {
  pass = access.pass_for(db, user, id)
  (figures, last_reported) = (pass.figures(db), pass.last_reported(db))
  ShownVoyage {
    id,
    client: account.name_of(db, pass.client_id()),
    figures,
    reports: reports.listed(db, pass),
    is_reported: last_reported == figures,
    stage: stage_of(figures, last_reported),
    has_message: history.has_message_for(db, pass),
    allowed: pass.allowed(db),
  }
}

// Returns the voyage's id. That's random, since the store's own ids have a counter in them, which
// would tell a client how busy the others are.
export mutation open(_user: User, charter: Charter) -> After<Opening, Text> {
  After(Opening { id: codec.hex(Random.bytes(12)), charter })
}

data Opening { id: Text, charter: Charter }

Opening is backend.Change {
  fn save(self, user: User, edit db: State, edit tx: Tx) -> Text {
    // This refuses no client, whatever voyages the others have. The rules limit their own.
    claim if user.role <= 0 { succeeds and result == @id }

    if not access.may_open_voyages(user) {
      fail calls.forbidden("Only a client can open a voyage.")
    }

    if db.voyages.has(@id) { panic("random ids don't repeat") }
    db.voyages.insert(@id, Private(user.id, Voyage { charter: @charter, opened_at: tx.now }))
    history.record(edit db, tx, access.pass_for(db, user, @id), change_texts.opened)
    @id
  }
}

export mutation amend(
  user: User,
  edit db: State,
  edit tx: Tx,
  id: Text,
  change: Edit<Charter>,
) -> Charter {
  pass = access.permit(db, user, id, :amend_charter)
  voyage = pass.voyage(db)
  charter = change.over(voyage.charter)
  db.voyages.put(id, pass.seal(Voyage { ..voyage, charter }))

  texts = change_texts.amended(voyage.charter, charter)
  for done, text in texts {
    invariant db.only_adds_entries(old db, tx, id)
    invariant db.events.count_under(id) == (old db).events.count_under(id) + done
    invariant every written in texts[..done] { db.has_new_entry(old db, id, written) }

    history.record(edit db, tx, pass, text)
  }

  charter
}

// This isn't part of `one`, since a query that takes `db` can't read the accounts.
export query may_clear(staff: Staff, id: Text) -> Bool {
  access.may_clear(database.state(), database.members(), User.of_staff(staff), id)
}

export mutation delete(user: User, edit db: State, edit tx: Tx, id: Text, seen: Seen<Figures>) {
  pass = access.permit_delete(db, tx.members, user, id)
  seen.check_unchanged(pass.figures(db))
  _ = db.runs.remove_range(:under(id))
  _ = db.events.remove_range(:under(id))
  _ = db.read_marks.remove_range(:under(id))
  db.voyages.remove(id)
}
