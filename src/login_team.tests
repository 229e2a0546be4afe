// A team whose board is one circle, with a different person behind each of its tasks. An arrow
// means "waits on".
//
//   Cy's Docs → Ann's Login ⇄ Bo's Tokens ← Eli's Release
import server/scenarios { TestClient }
import ./scenes { add_task, add_wait, add_waiting, joined }

// Dana is the lead, and has no tasks. The texts are the tasks' ids.
pub data LoginTeam {
  ann: TestClient,
  bo: TestClient,
  cy: TestClient,
  eli: TestClient,
  dana: TestClient,
  login: Text,
  tokens: Text,
  docs: Text,
  release: Text,
}

pub fn LoginTeam.new() -> LoginTeam {
  (ann, bo, cy, eli) = (joined("Ann"), joined("Bo"), joined("Cy"), joined("Eli"))
  login = add_task(ann, "Login")
  tokens = add_waiting(bo, "Tokens", login)
  add_wait(ann, login, tokens)
  (docs, release) = (add_waiting(cy, "Docs", login), add_waiting(eli, "Release", tokens))
  LoginTeam { ann, bo, cy, eli, dana: joined("Dana", :lead), login, tokens, docs, release }
}
