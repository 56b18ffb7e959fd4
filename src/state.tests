// These tests break each rule in `State.rules` on purpose. The mutations never do, so nothing else
// would notice if a rule were weakened or removed.
import ./samples { sample_charter }

fn voyage_of(client_id: Str) -> Private<Voyage> {
  Private(client_id, Voyage { charter: sample_charter(), opened_at: Moment.epoch() })
}

// Ann has the voyage "v".
fn opened() -> State {
  var db = State {}
  db.voyages.insert("v", voyage_of("ann"))
  db
}

fn State.allows(self, user_id: Str, role: Role, make_edit: fn(edit State)) -> Bool {
  var after = copy self, tx = saved_state.fake_tx(user_id, Moment.epoch(), role.rank())
  make_edit(edit after)
  saved_state.run_rules(self, after, edit tx)
  tx.broken_rule is none
}

test "only staff can set someone else's name" {
  expect opened().allows("ann", :client, db => db.names.put("ann", "Ann"))
  expect not opened().allows("bo", :client, db => db.names.put("ann", "Ann"))
  expect opened().allows("ida", :analyst, db => db.names.put("ann", "Ann"))
}

test "a voyage stays with the client who opened it" {
  expect opened().allows("bo", :client, db => db.voyages.put("w", voyage_of("bo")))
  expect not opened().allows("bo", :client, db => db.voyages.put("w", voyage_of("ann")))
  expect not opened().allows(each("ann", "bo"), :admin, db => db.voyages.put("v", voyage_of("bo")))
}
