// Deleting a task that a teammate has marked a wait on.
import calls { Seen }
import server/scenarios
import ./account { joined }
import ./main { play }
import ./my_tasks
import ./scenes { add_task, add_waiting, finish_task, own_task }

with scenarios

test "a wait from a finished task doesn't stop a delete" {
  play(() => {
    (ann, bo) = (joined("Ann"), joined("Bo"))
    api = add_task(bo, "API")
    finish_task(ann, add_waiting(ann, "Page", api, "Need the schema"))
    bo.send(Server.my_tasks.delete(Seen.of(own_task(bo, api))))
  })
}
