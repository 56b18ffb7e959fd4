// Proves that whether a client's change is accepted, how it's refused and what it returns depend on
// no other voyage. Add a function for each new mutation.
part of privacy

// A store, and a change to it.
pub data World { db: State, tx: Tx }

spec fn start_alike(a: World, b: World, id: Str) -> Bool {
  agree_on(a.db, b.db, id) and a.tx.now == b.tx.now
}

pub fn amend_is_the_same(
  user: User,
  edit a: World,
  edit b: World,
  id: Text,
  change: Edit<Charter>,
) -> ProofOnly<Bool> fails nothing {
  proved require start_alike(a, b, id)
  claim result

  same_counts(a.db, b.db, id)
  x = outcome(() => voyages.amend(user, edit a.db, edit a.tx, id, change))
  y = outcome(() => voyages.amend(user, edit b.db, edit b.tx, id, change))
  proof_only(identical(x, y))
}

pub fn delete_is_the_same(
  user: User,
  edit a: World,
  edit b: World,
  id: Text,
  seen: Seen<Figures>,
) -> ProofOnly<Bool> fails nothing {
  proved require start_alike(a, b, id)

  // What an admin may delete depends on the accounts too.
  proved require user.role < Role.admin.rank() or identical(a.tx.members, b.tx.members)
  claim result

  same_counts(a.db, b.db, id)
  if outcome(() => access.pass_for(a.db, user, id)) is :replied(pass) {
    proof same_figures(a.db, b.db, pass)
  }

  x = outcome(() => voyages.delete(user, edit a.db, edit a.tx, id, seen))
  y = outcome(() => voyages.delete(user, edit b.db, edit b.tx, id, seen))
  proof_only(identical(x, y))
}

pub fn add_is_the_same(
  user: User,
  edit a: World,
  edit b: World,
  id: Text,
  entry: LogEntry,
) -> ProofOnly<Bool> fails nothing {
  proved require start_alike(a, b, id)
  claim result

  same_counts(a.db, b.db, id)
  x = outcome(() => logbook.add(user, edit a.db, edit a.tx, id, entry))
  y = outcome(() => logbook.add(user, edit b.db, edit b.tx, id, entry))
  proof_only(identical(x, y))
}

pub fn paste_is_the_same(
  user: User,
  edit a: World,
  edit b: World,
  id: Text,
  entries: List<LogEntry>,
) -> ProofOnly<Bool> fails nothing {
  proved require start_alike(a, b, id)
  claim result

  same_counts(a.db, b.db, id)
  if outcome(() => access.pass_for(a.db, user, id)) is :replied(pass) {
    saved = entries.map(entry => pass.run_on(a.db, entry.date))
    other_saved = entries.map(entry => pass.run_on(b.db, entry.date))
    prove every i in 0..entries.size { identical(saved[i], other_saved[i]) }
    prove identical(saved, other_saved)
  }

  x = outcome(() => logbook.add_all(user, edit a.db, edit a.tx, id, entries))
  y = outcome(() => logbook.add_all(user, edit b.db, edit b.tx, id, entries))
  proof_only(identical(x, y))
}

pub fn correct_is_the_same(
  user: User,
  edit a: World,
  edit b: World,
  id: Text,
  date: time.Date,
  change: Edit<Run>,
) -> ProofOnly<Bool> fails nothing {
  proved require start_alike(a, b, id)
  claim result

  same_counts(a.db, b.db, id)
  x = outcome(() => logbook.correct(user, edit a.db, edit a.tx, id, date, change))
  y = outcome(() => logbook.correct(user, edit b.db, edit b.tx, id, date, change))
  proof_only(identical(x, y))
}

pub fn remove_is_the_same(
  user: User,
  edit a: World,
  edit b: World,
  id: Text,
  seen: Seen<LogEntry>,
) -> ProofOnly<Bool> fails nothing {
  proved require start_alike(a, b, id)
  claim result

  same_counts(a.db, b.db, id)
  x = outcome(() => logbook.remove(user, edit a.db, edit a.tx, id, seen))
  y = outcome(() => logbook.remove(user, edit b.db, edit b.tx, id, seen))
  proof_only(identical(x, y))
}

pub fn arrive_is_the_same(
  user: User,
  edit a: World,
  edit b: World,
  id: Text,
  has_arrived: Bool,
) -> ProofOnly<Bool> fails nothing {
  proved require start_alike(a, b, id)
  claim result

  same_counts(a.db, b.db, id)
  x = outcome(() => logbook.set_arrived(user, edit a.db, edit a.tx, id, has_arrived))
  y = outcome(() => logbook.set_arrived(user, edit b.db, edit b.tx, id, has_arrived))
  proof_only(identical(x, y))
}

pub fn send_is_the_same(
  user: User,
  edit a: World,
  edit b: World,
  id: Text,
  text: MessageText,
) -> ProofOnly<Bool> fails nothing {
  proved require start_alike(a, b, id)
  claim result

  same_counts(a.db, b.db, id)
  x = outcome(() => history.send(user, edit a.db, edit a.tx, id, text))
  y = outcome(() => history.send(user, edit b.db, edit b.tx, id, text))
  proof_only(identical(x, y))
}

pub fn mark_is_the_same(
  user: User,
  edit a: World,
  edit b: World,
  id: Text,
  through: Int,
) -> ProofOnly<Bool> fails nothing {
  proved require start_alike(a, b, id)
  claim result

  x = outcome(() => history.mark_read(user, edit a.db, id, through))
  y = outcome(() => history.mark_read(user, edit b.db, id, through))
  proof_only(identical(x, y))
}

// The others are for analysts, so a voyage's client always gets the same refusal.
pub fn analysts_work_is_the_same(
  user: User,
  edit a: World,
  edit b: World,
  id: Text,
  call: VoyageCall,
) -> ProofOnly<Bool> fails nothing {
  proved require start_alike(a, b, id) and a.db.voyages.row(id)?.owner == user.id
  proved require call is :set_weather(_, _)
    | :paste_weather(_)
    | :set_aside(_, _)
    | :bring_back(_, _)
    | :issue(_, _)
  claim result

  x = outcome(() => make_call(user, edit a.db, edit a.tx, id, call))
  y = outcome(() => make_call(user, edit b.db, edit b.tx, id, call))
  proof_only(identical(x, y) and x is :refused(_))
}
