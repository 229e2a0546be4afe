// Steps that the scenes share.
import calls { Seen }
import server/scenarios { TestClient }
import ./morning
import ./my_tasks { OwnTask }
import ./my_waits { OwnWait }

// Returns the task's id.
pub fn add_task(owner: TestClient, title: Str) -> Text { owner.send(Server.my_tasks.add(title)) }

pub fn morning_task(owner: TestClient, id: Str) -> morning.MorningTask {
  owner.send(Server.morning.mine()).tasks.first_where(it => it.own.id == id)
    else panic("not listed")
}

pub fn own_task(owner: TestClient, id: Str) -> OwnTask { morning_task(owner, id).own }

pub fn add_wait(owner: TestClient, waiting_id: Str, awaited_id: Str, reason: Str = "") {
  owner.send(Server.my_waits.add(waiting_id, awaited_id, reason))
}

// Adds a task that waits on another, and returns its id.
pub fn add_waiting(owner: TestClient, title: Str, awaited_id: Str, reason: Str = "") -> Text {
  id = add_task(owner, title)
  add_wait(owner, id, awaited_id, reason)
  id
}

pub fn first_wait(owner: TestClient, id: Str) -> OwnWait { morning_task(owner, id).waits[0].own }

pub fn last_finished(owner: TestClient) -> morning.Finished {
  owner.send(Server.morning.mine()).finished[0]
}

pub fn finish_task(owner: TestClient, id: Str) {
  _ = owner.send(Server.my_tasks.finish(Seen.of(own_task(owner, id))))
}
