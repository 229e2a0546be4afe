// Offering a task to a teammate, and what has come of that.
import avatar { Avatar }
import calls
import text_search
import widgets/combobox { Combobox }
import widgets/dialog
import ../../src/board { Teammate }
import ../../src/offers { Handover, Version }
import ../../src/team

// Draws nothing if the task has no offer.
pub view OfferLine(handover: Handover, may_withdraw: Bool) {
  live decision = calls.deciding_on(handover.version)

  if handover.offer is some(offer) {
    <div class="row offer-line">
      if offer.is_declined {
        <span class="offer-status badge warning">"{offer.recipient.name} declined"</span>
      } else {
        <span class="offer-status badge primary">"Offered to {offer.recipient.name}"</span>
      }
      if may_withdraw and offer.is_declined {
        <WithdrawDeclined key={handover.version.offer?.id} handover={handover}/>
      } else if may_withdraw {
        <WithdrawButton title={handover.card.title} seen={@decision.seen}/>
      }
    </div>
  }
}

// This answers the decline, so it has a decision of its own, which only later changes stop.
view WithdrawDeclined(handover: Handover) {
  live decision = calls.deciding_on(handover.version)

  <WithdrawButton title={handover.card.title} seen={@decision.seen}/>
}

view WithdrawButton(title: Str, seen: calls.Seen<Version>) {
  <button
    class="ghost small"
    aria-label="Withdraw the offer of {title}"
    on.click={await Server.offers.withdraw(seen)}
  >
    "Withdraw"
  </button>
}

// A lead sees any task's offer, but can only act on a leaver's. `all` is from `offers.for_leads`.
pub view LeadsOfferLine(all: [Handover], task_id: Str, on.hand_over) {
  if all.first_where(it => it.card.id == task_id) is some(handover) {
    <div class="row offer-line">
      // Without the key, being given another task would count as a change to the offer.
      <OfferLine key={task_id} handover={handover} may_withdraw={handover.is_leavers}/>
      if handover.is_leavers {
        <button
          class="small"
          aria-label="Hand over {handover.card.title}"
          on.click={on.hand_over()}
        >
          "Hand over"
        </button>
      }
    </div>
  }
}

// A screen draws this outside its tables, whose rows may move while it's open.
pub view LeadsDialog(all: [Handover], edit task_id: Text?) {
  live found = all.first_where(it => @task_id == it.card.id and it.is_leavers)

  // Otherwise the dialog would open by itself if the task became a leaver's again.
  task forget_once_gone {
    run while @found is none

    @task_id = none
  }

  if @found is some(handover) {
    <HandoverDialog handover={handover} on.close={@task_id = none}/>
  }
}

// This shows the task and its offer again, so only a change while it's open stops the new offer.
pub view HandoverDialog(handover: Handover, on.close) {
  live decision = calls.deciding_on(handover.version)
  var chosen: Teammate? = none

  <dialog.Dialog aria-label="Hand over" on.close={on.close()}>
    <div class="stack picker">
      <h2>"Who should take “{handover.card.title}”?"</h2>
      <OfferLine handover={handover} may_withdraw={false}/>
      if @chosen is some(person) {
        <form
          on.submit={
            await Server.offers.make(@decision.seen, person.id)
            on.close()
          }
        >
          <Person person={person}/>
          <small class="muted">
            "Nothing moves until they accept. They'll then own the task, and see its waits and their reasons."
            if handover.offer is not none { " This replaces the earlier offer." }
          </small>
          <footer>
            <button type="button" on.click={@chosen = none}>"Back"</button>
            <button class="primary" autofocus>"Offer"</button>
          </footer>
        </form>
      } else {
        <PersonSearch owner_id={handover.card.owner.id} on.pick={@chosen = value}/>
        <div class="row"><button class="end" on.click={on.close()}>"Cancel"</button></div>
      }
    </div>
  </dialog.Dialog>
}

view PersonSearch(owner_id: Str, on.pick: Teammate) {
  var typed = ""
  live desks = Server.team.desks()
  live choices = (@desks else []).map(desk => desk.person).filter(person => person.id != owner_id)

  if @desks is not none and @choices.is_empty() {
    <p class="empty">"Nobody else is on the team yet."</p>
  } else {
    <Combobox
      aria-label="Find a person"
      placeholder="Search by name"
      autofocus
      mode={:always_open}
      text={@typed}
      options={@choices.filter(person => text_search.contains(person.name, @typed))}
      on.input={@typed = value}
      on.pick={on.pick(value)}
    >
      view row(person) { <Person person={person}/> }
    </Combobox>
  }
}

view Person(person: Teammate) {
  <span class="person">
    <Avatar name={person.own_name}/><span class="name">{person.name}</span>
  </span>
}
