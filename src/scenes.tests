// Steps that the scenes share.
import calls { Seen }
import server/scenarios { TestClient }
import ./morning
import ./my_tasks { OwnTask }

// Returns the task's id.
pub fn add_task(owner: TestClient, title: Str) -> Text { owner.send(Server.my_tasks.add(title)) }

pub fn own_task(owner: TestClient, id: Str) -> OwnTask {
  owner.send(Server.morning.mine()).tasks.first_where(it => it.id == id) else panic("not listed")
}

pub fn finish_task(owner: TestClient, id: Str) {
  owner.send(Server.my_tasks.finish(Seen.of(own_task(owner, id))))
}
