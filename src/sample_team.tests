// A team whose board has a little of everything. An arrow means "waits on".
//
//   Bo's Orders API, Cy's Backfill and Eli's Checkout tests → Dana's Migration
//   Cy's Dashboard and Ann's Checkout page → Bo's Orders API
//   Eli's Checkout tests → Ann's Checkout page → Gus's Design tokens
//   Fay's Sandbox → Bo's Rate limits
//   Eli's Release notes → Ann's Login → Gus's Mobile SDK → Fay's Token format → Ann's Login
//   Nobody waits on Dana's Credentials.
import server/scenarios { TestClient }
import ./scenes { add_task, add_wait, add_waiting, joined }

// Dana is the lead.
pub data SampleTeam {
  ann: TestClient,
  bo: TestClient,
  cy: TestClient,
  dana: TestClient,
  eli: TestClient,
  fay: TestClient,
  gus: TestClient,
}

pub fn SampleTeam.new() -> SampleTeam {
  team = SampleTeam {
    ann: joined("Ann"),
    bo: joined("Bo"),
    cy: joined("Cy"),
    dana: joined("Dana", :lead),
    eli: joined("Eli"),
    fay: joined("Fay"),
    gus: joined("Gus"),
  }

  team.add_chains()
  team.add_circle()
  team
}

fn SampleTeam.add_chains(self) {
  migration = add_task(@dana, "Migrate the orders table")
  api = add_waiting(@bo, "Orders API v2", migration, "I need the final column names")
  _ = add_waiting(@cy, "Backfill order history", migration)
  _ = add_waiting(@cy, "Revenue dashboard", api)
  checkout = add_waiting(@ann, "New checkout page", api, "Just the POST endpoint would do")
  add_wait(@ann, checkout, add_task(@gus, "Design tokens"))
  add_wait(@eli, add_waiting(@eli, "Checkout tests", checkout), migration)
  _ = add_waiting(@fay, "Partner sandbox", add_task(@bo, "Rate limits"))
  _ = add_task(@dana, "Rotate staging credentials")
}

fn SampleTeam.add_circle(self) {
  login = add_task(@ann, "Login screen")
  token = add_waiting(@fay, "Session token format", login, "Which claims does it need?")
  add_wait(@ann, login, add_waiting(@gus, "Mobile SDK sign-in", token))
  _ = add_waiting(@eli, "Release notes", login)
}
