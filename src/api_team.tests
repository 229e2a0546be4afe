// A team whose board is one wait. The arrow means "waits on".
//
//   Ann's Page → Bo's API
import server/scenarios { TestClient }
import ./scenes { add_task, add_waiting, joined }

// Dana is the lead, and has no tasks. The texts are the tasks' ids.
pub data ApiTeam { ann: TestClient, bo: TestClient, dana: TestClient, page: Text, api: Text }

pub fn ApiTeam.new(reason: Str = "Need the schema") -> ApiTeam {
  (ann, bo, dana) = (joined("Ann"), joined("Bo"), joined("Dana", :lead))
  api = add_task(bo, "API")
  ApiTeam { page: add_waiting(ann, "Page", api, reason), ann, bo, dana, api }
}
