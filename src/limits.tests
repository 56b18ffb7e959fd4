// Anyone can join, so one client mustn't be able to use up the server that the others need.
import server/scenarios { TestClient }
import ./account { joined }
import ./history
import ./main { play }
import ./samples { open_voyage, sample_charter }
import ./voyages

// Tries to send 1.6 MB of messages, and returns how many of the 200 were accepted.
fn flood(sender: TestClient, id: Str) -> Int {
  longest = Server.history.send(id, "🌊".repeat(2_000))
  List.filled_by(200, _ => sender.post_call(longest).status()).count(status => status == 200)
}

test "a client can't send messages without end" with scenarios {
  play(() => {
    ann = joined("ann")
    expect flood(ann, open_voyage(ann)) < 200
  })
}

test "a client can't open voyages without end" with scenarios {
  play(() => {
    (ann, opening) = (joined("ann"), Server.voyages.open(sample_charter()))
    expect List.filled_by(200, _ => ann.post_call(opening).status()).has(409)
  })
}
