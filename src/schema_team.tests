// The board that the tests of handovers start from. An arrow means "waits on".
//
//   Ann's Page → Bo's API → Cy's Schema, for three days
import server/scenarios { TestClient, wait }
import ./scenes { add_task, add_waiting, joined }

// Dana is the lead. She, Eli and Gus have no tasks. The texts are the tasks' ids.
pub data SchemaTeam {
  ann: TestClient,
  bo: TestClient,
  cy: TestClient,
  dana: TestClient,
  eli: TestClient,
  gus: TestClient,
  schema: Text,
  api: Text,
  page: Text,
}

pub fn SchemaTeam.new() -> SchemaTeam {
  [ann, bo, cy, eli, gus] =
    ["Ann", "Bo", "Cy", "Eli", "Gus"].map(name => joined(name)) else panic("there are five")
  dana = joined("Dana", :lead)
  schema = add_task(cy, "Schema")
  api = add_waiting(bo, "API", schema, "Need the columns")
  wait(72h)
  SchemaTeam { page: add_waiting(ann, "Page", api), ann, bo, cy, dana, eli, gus, schema, api }
}
