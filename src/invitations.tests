// What becomes of an invitation when its sender is disabled or demoted.
import server/scenarios { TestClient, anonymous, checkpoint }
import ./account { mailed_code, signed_in }
import ./main { play }
import ./people { disable, invited, seen_by }
import ./reset
import ./roles { Role }

with scenarios

// Returns the code in the link that's mailed.
pub fn invite(sender: TestClient, name: Str, role: Role = :engineer) -> Text {
  since = checkpoint()
  sender.send(Server.people.invite(name, "{name}@example.com", role))
  mailed_code(name, since)
}

// Uses the link, and returns whether that worked.
pub fn accepts(code: Str) -> Bool {
  anonymous().post_call(Server.reset.set_password(code, "a-password")).status() == 200
}

test "an admin who is disabled or demoted can't get back in by an invitation that they sent" {
  play(() => {
    (admin, (al, al_id)) = (signed_in("admin"), invited("Al", :admin))
    code = invite(al, "Sam", :admin)
    if each(true, false) {
      disable(admin, al_id)
    } else {
      _ = admin.send(Server.people.set_role(seen_by(admin, al_id), :lead))
    }

    expect not accepts(code)
  })
}
