// One of the user's own tasks, with all that they can do to it.
import calls
import editing { Draft }
import icons { Icon }
import widgets/dialog
import widgets/menus { Menu, MenuItem }
import widgets/toasts
import ../../src/morning { MorningTask, Standing }
import ../../src/my_tasks { OwnTask }
import ./handover { HandoverDialog, OfferLine }
import ./layout { Field }
import ./task_chains { Behind, WaitingOn }
import ./wait_picker { WaitPicker }

pub view TaskCard(shown: MorningTask) {
  live title = shown.own.details.title
  live note = shown.own.details.note
  live decision = calls.deciding_on(shown.own)
  var is_editing = false
  var is_adding_wait = false
  var is_handing_over = false

  fn is_sure() -> Bool {
    if shown.standing is :under_way | :ready { return true }
    await dialog.confirm("“{@title}” is still waiting. Finish it?", accept: "Finish anyway")
  }

  action delete() {
    skip if running

    if await dialog.confirm("Delete “{@title}”?", accept: "Delete task", is_destructive: true) {
      await Server.my_tasks.delete(@decision.seen)
    }
  }

  <article class="card task" tabindex="-1">
    <header>
      <hgroup>
        <h3>{@title}</h3>
        if not @note.is_blank() { <p>{@note}</p> }
      </hgroup>
      <StandingBadge standing={shown.standing}/>
      <div class="buttons">
        <button
          class="ghost small"
          aria-label="Add a wait to {@title}"
          on.click={@is_adding_wait = true}
        >
          <Icon name={icons.hourglass}/>"Add a wait"
        </button>
        <button
          class="small"
          aria-label="Finish {@title}"
          on.click={if await is_sure() { finish(@decision.seen) }}
        >
          <Icon name={icons.check}/>"Finish"
        </button>
        <Menu class="ghost icon small" aria-label="More for {@title}">
          view label() { <Icon name={icons.ellipsis}/> }
          <MenuItem on.click={@is_editing = true}><Icon name={icons.pencil}/>"Edit"</MenuItem>
          <MenuItem on.click={@is_handing_over = true}>
            <Icon name={icons.forward}/>"Hand over"
          </MenuItem>
          <MenuItem on.click={delete()}><Icon name={icons.trash}/>"Delete"</MenuItem>
        </Menu>
      </div>
    </header>
    <OfferLine handover={shown.handover} may_withdraw={true}/>
    if not (shown.behind.is_empty() and shown.waits.is_empty()) {
      <div class="sides">
        if not shown.behind.is_empty() { <Behind everyone={shown.behind}/> }
        if not shown.waits.is_empty() { <WaitingOn waits={shown.waits}/> }
      </div>
    }
  </article>
  if @is_adding_wait {
    <WaitPicker shown={shown} on.close={@is_adding_wait = false}/>
  }
  if @is_handing_over {
    <HandoverDialog handover={shown.handover} on.close={@is_handing_over = false}/>
  }
  if @is_editing {
    <TaskEditor own={shown.own} on.close={@is_editing = false}/>
  }
}

view StandingBadge(standing: Standing) {
  match standing {
    :under_way => <span class="standing badge">"Under way"</span>
    :ready => <span class="standing badge success">"Ready to go"</span>
    :waiting => <span class="standing badge warning">"Waiting"</span>
    :in_circle => <span class="standing badge danger">"In a circle"</span>
  }
}

// This is outside the card, which is gone by the time that Undo is offered.
action finish(seen: calls.Seen<OwnTask>) {
  skip if running for seen

  done = await Server.my_tasks.finish(seen)
  if await toasts.show_with_button(
    "You finished “{seen.value.details.title}”.",
    "Undo",
    kind: :success,
  ) {
    // allow(unchecked-edit): `done` is this Finish's own reply, which no refresh changes.
    await Server.my_tasks.reopen(calls.Seen.of(done))
  }
}

view TaskEditor(own: OwnTask, on.close) {
  var draft = Draft.of(own.details)

  <dialog.Dialog aria-label="Edit task" on.close={on.close()}>
    <form
      edits={edit @draft}
      key={own.id}
      on.submit={
        await Server.my_tasks.update(own.id, form)
        on.close()
      }
    >
      <h2>"Edit task"</h2>
      <Field label="Task" value={edit @draft.title} autocomplete="off" required/>
      <Field
        label="Note for the team"
        value={edit @draft.note}
        placeholder="In review, should land today"
        autocomplete="off"
      />
      <footer>
        <button type="button" on.click={on.close()}>"Cancel"</button>
        <button class="primary">"Save"</button>
      </footer>
    </form>
  </dialog.Dialog>
}
