// Everyone's first screen.
import ../../src/my_tasks
import ./layout { Layout }

view MorningScreen() at "/" in Layout {
  live titles = await Server.my_tasks.titles()

  <button on.click={Server.sign_out("/")}>"Sign out"</button>
  for i, title in @titles key i { <article class="task"><h3>{title}</h3></article> }
  <NewTaskForm/>
}

view NewTaskForm() {
  <form
    class="row new-task"
    on.submit={
      _ = await Server.my_tasks.add(form)
      form.reset()
    }
  >
    <div>
      <input
        name="title"
        aria-label="New task"
        placeholder="What are you working on?"
        autocomplete="off"
        required
      />
    </div>
    <button class="primary">"Add task"</button>
  </form>
}
