// Everyone's first screen.
import ../../src/my_tasks
import ./layout { Shell }

view MorningScreen() at "/" in Shell {
  live titles = await Server.my_tasks.titles()

  <main class="flow">
    for i, title in @titles key i { <article class="task"><h3>{title}</h3></article> }
    <NewTaskForm/>
  </main>
}

view NewTaskForm() {
  <form
    class="row new-task"
    on.submit={
      _ = await Server.my_tasks.add(form)
      form.reset()
    }
  >
    <div>
      <input
        name="title"
        aria-label="New task"
        placeholder="What are you working on?"
        autocomplete="off"
        required
      />
    </div>
    <button class="primary">"Add task"</button>
  </form>
}
