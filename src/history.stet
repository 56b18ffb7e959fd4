// What has happened on a voyage: each change to its figures, and the messages between its client
// and the analysts. Money rides on these figures, so both sides can see who changed what.
import calls
import server/backend { Tx, User }
import ./access { Pass, Side }
import ./account
import ./state { Event, ReadMark, State }

pub type MessageText = Text
  where not it.is_blank() and it.char_count() <= 2_000, "Write a message of up to 2,000 characters."

pub data ShownEvent {
  key number: Int,
  at: Moment,
  author: Text,
  author_now: Text,  // Anyone can change their name, so they could borrow another's for a moment.
  is_by_client: Bool,
  is_message: Bool,
  text: Text,
}

// Gives the newest first.
export query list(user: User, db: State, id: Text) -> List<ShownEvent> {
  pass = access.pass_for(db, user, id)
  db.events.all().under(id).to_list().reversed().map(((key, row)) => {
    Event { at, author_id, author_name, is_message, text } = pass.read(row)
    author_now = account.name_of(db, author_id)
    author: Text = author_name else author_now
    is_by_client = author_id == pass.client_id()
    ShownEvent { number: key.1, at, author, author_now, is_by_client, is_message, text }
  })
}

// Whether the latest message is from the other side, and hasn't been marked as read.
pub fn has_message_for(db: State, pass: Pass) -> Bool {
  claim result == has_unanswered_message(db, pass)

  key = latest_message(db, pass) else return false
  latest = pass.read(db.events.get(key) else panic("an index has only rows that exist"))
  is_theirs = (latest.author_id == pass.client_id()) != (pass.side is :client)
  is_theirs and key.1 > read_through(db, pass)
}

// Entries are numbered from 1, so this is 0 for a side that has marked nothing.
fn read_through(db: State, pass: Pass) -> Int {
  db.read_marks.get((pass.id, pass.side.name)).map(row => pass.read(row).through) else 0
}

// The list asks this of every voyage, so it doesn't search their histories.
fn latest_message(db: State, pass: Pass) -> (Text, Int)? {
  claim if result is some(found) { is_message_on(db, pass, found) }
  claim every key: (Text, Int) {
    if is_message_on(db, pass, key) { result is some(found) and key.1 <= found.1 }
  }

  for row in db.events.all_with_key(it => it.messages, pass.id).reversed() {
    return some(row.key())
  }

  none
}

// The other side has sent a message beyond this side's mark, and this side has sent none since.
spec fn has_unanswered_message(db: State, pass: Pass) -> Bool {
  any sent: (Text, Int) {
    is_message_on(db, pass, sent)
      and sent.1 > mark_of(db, pass.id, pass.side)
      and every key: (Text, Int) {
        if is_message_on(db, pass, key) and key.1 >= sent.1 {
          (state.inside(db.events.row(key))?.author_id == pass.client_id())
            != (pass.side is :client)
        }
      }
  }
}

spec fn is_message_on(db: State, pass: Pass, key: (Text, Int)) -> Bool {
  key.0 == pass.id and state.inside(db.events.row(key))?.is_message == true
}

spec fn mark_of(db: State, id: Text, side: Side) -> Int {
  state.inside(db.read_marks.row((id, side.name)))?.through else 0
}

// `through` is the number of the newest entry on the caller's screen. A mark isn't put in the
// history, so it works even for a client who has used up their room there.
export mutation mark_read(user: User, edit db: State, id: Text, through: Int) {
  // It covers just what that screen had, and leaves the other side's flag alone.
  spec side = if (old db).voyages.row(id)?.owner == user.id { Side.client } else { Side.analyst }
  claim if succeeds {
    mark_of(db, id, side) == max(through, mark_of(old db, id, side))
  }

  claim db.read_marks.differs_only_at((old db).read_marks, (id, side.name))
  claim identical(db, State { ..old db, read_marks: db.read_marks })

  pass = access.pass_for(db, user, id)
  if not db.events.has((id, through)) { fail calls.invalid("That isn't in this voyage's history.") }
  if through > read_through(db, pass) {
    db.read_marks.put((id, pass.side.name), pass.seal(ReadMark { through }))
  }
}

export mutation send(user: User, edit db: State, edit tx: Tx, id: Text, text: MessageText) {
  record(edit db, tx, access.pass_for(db, user, id), text, is_message: true)
}

pub fn record(edit db: State, tx: Tx, pass: Pass, text: Str, is_message: Bool = false) {
  proved require db.voyages.row(pass.id)?.owner == pass.client_id()
  claim identical(db, State { ..old db, events: db.events })
  claim db.only_adds_entries(old db, tx, pass.id)
  claim db.events.count_under(pass.id) == (old db).events.count_under(pass.id) + 1
  claim is_message or db.has_new_entry(old db, pass.id, text)

  author_name = db.names.get(tx.user_id)
  event = Event { at: tx.now, author_id: tx.user_id, author_name, is_message, text }
  db.events.insert((pass.id, db.events.count_under(pass.id) + 1), pass.seal(event))
}
