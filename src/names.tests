// No two people can be given one name.
import calls { Edit }
import server/scenarios { TestClient }
import ./account { joined }
import ./main { play }

with scenarios

fn rename(person: TestClient, name: Str) {
  _ = person.send(Server.account.rename(Edit.of(person.send(Server.account.me()).name, name)))
}

test "nobody takes a teammate's name, or one that says that they've left" {
  play(() => {
    (ann, _) = (joined("Ann"), joined("Bo"))
    for name in ["Bo", " bo ", "Cy (has left)"] {
      expect rename(ann, name) fails e and e.kind is :invalid
    }

    for name in ["ANN", "Bo K"] { rename(ann, name) }
  })
}
