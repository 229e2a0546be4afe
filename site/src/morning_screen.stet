// Everyone's first screen.
import calls
import icons { Icon }
import widgets/relative_time { RelativeTime }
import ../../share/limits { max_current_tasks }
import ../../src/morning
import ../../src/my_tasks
import ./circle_alert { CircleAlert }
import ./layout { Shell }
import ./offer_list { OfferList }
import ./task_card { TaskCard }
import ./wording { names, people_are }

view MorningScreen() at "/" in Shell {
  live today = await Server.morning.mine()
  live has_room = @today.tasks.size < max_current_tasks

  <title>"My morning"</title>
  <main class="flow morning" tabindex="-1">
    <Headline today={@today}/>
    for circle in @today.circles key circle.members[0].card.id {
      <CircleAlert members={circle.members} people={circle.people}/>
    }
    if not @today.offers.is_empty() { <OfferList received={@today.offers}/> }
    if @today.start_with is some(first) {
      <p class="advice">
        <Icon name={icons.key_round}/>
        <span>
          <strong>"Start with “{first.card.title}”."</strong>
          " {people_are(first.people.size)} waiting on it."
        </span>
      </p>
    }
    <div class="stack own-tasks" tabindex="-1">
      <h2>"Your tasks"</h2>
      for shown in @today.tasks key shown.own.id { <TaskCard shown={shown}/> }
      if @today.tasks.is_empty() {
        <p class="empty">
          "Add the few things that you're working on, so that teammates can say when they're waiting on one."
        </p>
      }
      if @has_room {
        <NewTaskForm/>
      } else {
        <p class="muted">
          "You have {max_current_tasks} current tasks. Finish one to add another."
        </p>
      }
    </div>
    if not @today.finished.is_empty() {
      <FinishedList finished={@today.finished} has_room={@has_room}/>
    }
  </main>
}

view Headline(today: morning.Morning) {
  live behind = today.teammates_behind

  <hgroup>
    if @behind.is_empty() {
      <h1>"Nobody is held up behind you"</h1>
      <p>
        "If you're stuck on a teammate's task, add a wait, and they'll see it in their morning view."
      </p>
    } else {
      <h1>"{@behind.size.with_noun("teammate is", "teammates are")} held up behind you"</h1>
      <p>"That's {names(@behind)}, directly or through others."</p>
    }
  </hgroup>
}

view FinishedList(finished: [morning.Finished], has_room: Bool) {
  <section class="finished">
    <h2>"Finished in the past week"</h2>
    <ul class="list">
      for done in finished { <FinishedRow done={done} has_room={has_room}/> }
    </ul>
  </section>
}

view FinishedRow(done: morning.Finished, has_room: Bool) {
  live decision = calls.deciding_on(done)

  <li>
    <Icon name={icons.circle_check} class="success"/>
    <div>
      <span class="title">{done.title}</span>
      <small><RelativeTime at={done.at} is_past={true}/></small>
    </div>
    <button
      class="ghost small"
      aria-label="Reopen {done.title}"
      disabled={not has_room}
      on.click={await Server.my_tasks.reopen(@decision.seen)}
    >
      "Reopen"
    </button>
  </li>
}

view NewTaskForm() {
  <form
    class="row new-task"
    on.submit={
      _ = await Server.my_tasks.add(form)
      form.reset()
    }
  >
    <div>
      <input
        name="title"
        aria-label="New task"
        placeholder="What are you working on?"
        autocomplete="off"
        required
      />
    </div>
    <button class="primary">"Add task"</button>
  </form>
}
