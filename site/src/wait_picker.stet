// The dialog in which someone chooses the task that theirs is waiting on, and then says why.
import text_search
import widgets/combobox { Combobox }
import widgets/dialog
import ../../src/board { Card }
import ../../src/morning { MorningTask }
import ../../src/my_waits
import ../../src/team
import ./layout { Field }
import ./parts { TaskLine }

pub view WaitPicker(shown: MorningTask, on.close) {
  var chosen: Card? = none

  <dialog.Dialog aria-label="Add a wait" on.close={on.close()}>
    <div class="stack picker">
      <h2>"What is “{shown.own.details.title}” waiting on?"</h2>
      if @chosen is some(card) {
        // allow(unchecked-edit): This adds a wait, and the server refuses to replace one.
        <form
          key={card.id}
          on.submit={
            await Server.my_waits.add(shown.own.id, card.id, form)
            on.close()
          }
        >
          <TaskLine card={card}/>
          if closes_circle(shown, card) {
            <p class="alert warning">
              "That task is already held up behind yours, so this wait would close a circle."
            </p>
          }
          <Field
            label="What do you need from it? (optional)"
            name="reason"
            autocomplete="off"
            autofocus
          />
          <small class="muted">
            "Only {card.owner.name}, the leads and whoever takes over either task will see what you write."
          </small>
          <footer>
            <button type="button" on.click={@chosen = none}>"Back"</button>
            <button class="primary">"Mark as waiting"</button>
          </footer>
        </form>
      } else {
        <TaskSearch shown={shown} on.pick={@chosen = value}/>
        <div class="row"><button class="end" on.click={on.close()}>"Cancel"</button></div>
      }
    </div>
  </dialog.Dialog>
}

view TaskSearch(shown: MorningTask, on.pick: Card) {
  var typed = ""
  live cards = Server.team.teammates_tasks()
  live choices =
    (@cards else []).filter(card => not shown.waits.any(wait => wait.awaited.id == card.id))
  live found =
    @choices.filter(card => fits(card, @typed)).sorted_by(card => text_search.fold(card.owner.name))

  if @cards is not none and @choices.is_empty() {
    <p class="empty">"Your teammates have no other tasks to wait on yet."</p>
  } else {
    <Combobox
      aria-label="Find a task"
      placeholder="Search by task or teammate"
      autofocus
      mode={:always_open}
      text={@typed}
      options={@found}
      on.input={@typed = value}
      on.pick={on.pick(value)}
    >
      view row(card) {
        <TaskLine card={card}/>
        if closes_circle(shown, card) { <span class="badge danger end">"Makes a circle"</span> }
      }
    </Combobox>
  }
}

fn fits(card: Card, typed: Str) -> Bool {
  typed.split(' ').all(word => text_search.contains("{card.owner.name} {card.title}", word))
}

fn closes_circle(shown: MorningTask, card: Card) -> Bool {
  shown.behind.any(held => held.tasks.any(task => task.card.id == card.id))
}
