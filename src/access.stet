// Who may see and do what. A voyage's rows are private, so queries and mutations read them through
// a Pass from this module, and don't test the user themselves.
import calls
import server/backend { User }
import server/private_rows { Private, Reader }
import ./roles { Role }
import ./state { State, Voyage }

// The part that someone plays in one voyage.
pub type Side = client | analyst

// Shows that someone may see a voyage. Only this module can make one.
pub check Pass { pub readonly id: Text, pub readonly side: Side, reader: Reader }

fn is_analyst(user: User) -> Bool { user.role >= Role.analyst.rank() }

// Someone else's voyage gets the same answer as one that doesn't exist.
pub fn pass_for(db: State, user: User, id: Str) -> Pass {
  spec owner = db.voyages.row(id)?.owner
  claim succeeds == (owner is not none and (owner == user.id or user.role >= Role.analyst.rank()))
  claim if succeeds { result.id == id and owner == result.reader.owner }
  claim if succeeds { (result.side is :client) == (owner == user.id) }

  if db.voyages.get(id) is some(stored) and (stored.owner == user.id or is_analyst(user)) {
    side: Side = if stored.owner == user.id { :client } else { :analyst }
    return Pass { id, side, reader: private_rows.read_as(stored.owner) }
  }

  fail calls.not_found("We can't find that voyage.")
}

pub fn all_passes(db: State, user: User) -> List<Pass> {
  ids = if is_analyst(user) {
    db.voyages.all().keys()
  } else {
    db.voyages.all_with_key(it => it.client, user.id).keys()
  }

  ids.map(id => pass_for(db, user, id))
}

pub fn may_open_voyages(user: User) -> Bool { not is_analyst(user) }

pub fn Pass.client_id(self) -> Str { @reader.owner }

pub fn Pass.read<T: Copy + Owned>(self, stored: Private<T>) -> T {
  stored.read(@reader) else panic("a voyage's rows belong to its client")
}

pub fn Pass.voyage(self, db: State) -> Voyage {
  @read(db.voyages.get(@id) else panic("a pass is for a voyage that exists"))
}
