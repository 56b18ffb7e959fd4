// What has happened on a voyage: each change to its figures, and the messages between its client
// and the analysts. Money rides on these figures, so both sides can see who changed what.
import server/backend { Tx, User }
import ./access { Pass }
import ./account
import ./state { Event, State }

pub type MessageText = Text
  where not it.is_blank() and it.char_count() <= 2_000, "Write a message of up to 2,000 characters."

pub data ShownEvent {
  key number: Int,
  at: Moment,
  author: Text,
  author_now: Text,  // Anyone can change their name, so they could borrow another's for a moment.
  is_by_client: Bool,
  is_message: Bool,
  text: Text,
}

// Gives the newest first.
export query list(user: User, db: State, id: Text) -> List<ShownEvent> {
  pass = access.pass_for(db, user, id)
  db.events.all().under(id).to_list().reversed().map(((key, row)) => {
    Event { at, author_id, author_name, is_message, text } = pass.read(row)
    author_now = account.name_of(db, author_id)
    author: Text = author_name else author_now
    is_by_client = author_id == pass.client_id()
    ShownEvent { number: key.1, at, author, author_now, is_by_client, is_message, text }
  })
}

// Whether the latest message is from the other side.
pub fn has_message_for(db: State, pass: Pass) -> Bool {
  claim result == has_unanswered_message(db, pass)

  key = latest_message(db, pass) else return false
  latest = pass.read(db.events.get(key) else panic("an index has only rows that exist"))
  (latest.author_id == pass.client_id()) != (pass.side is :client)
}

// The list asks this of every voyage, so it doesn't search their histories.
fn latest_message(db: State, pass: Pass) -> (Text, Int)? {
  claim if result is some(found) { is_message_on(db, pass, found) }
  claim every key: (Text, Int) {
    if is_message_on(db, pass, key) { result is some(found) and key.1 <= found.1 }
  }

  db.events.all_with_key(it => it.messages, pass.id).reversed().limit(1).keys().first()
}

// The other side has sent a message, and this side has sent none since.
spec fn has_unanswered_message(db: State, pass: Pass) -> Bool {
  any sent: (Text, Int) {
    is_message_on(db, pass, sent) and every key: (Text, Int) {
      if is_message_on(db, pass, key) and key.1 >= sent.1 {
        (state.inside(db.events.row(key))?.author_id == pass.client_id()) != (pass.side is :client)
      }
    }
  }
}

spec fn is_message_on(db: State, pass: Pass, key: (Text, Int)) -> Bool {
  key.0 == pass.id and state.inside(db.events.row(key))?.is_message == true
}

export mutation send(user: User, edit db: State, edit tx: Tx, id: Text, text: MessageText) {
  record(edit db, tx, access.pass_for(db, user, id), text, is_message: true)
}

pub fn record(edit db: State, tx: Tx, pass: Pass, text: Str, is_message: Bool = false) {
  proved require db.voyages.row(pass.id)?.owner == pass.client_id()
  claim identical(db, State { ..old db, events: db.events })
  claim db.only_adds_entries(old db, tx, pass.id)
  claim db.events.count_under(pass.id) == (old db).events.count_under(pass.id) + 1
  claim is_message or db.has_new_entry(old db, pass.id, text)

  author_name = db.names.get(tx.user_id)
  event = Event { at: tx.now, author_id: tx.user_id, author_name, is_message, text }
  db.events.insert((pass.id, db.events.count_under(pass.id) + 1), pass.seal(event))
}
