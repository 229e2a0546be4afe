// The lead's screen. For an engineer the query is refused, and they get the error page.
import icons { Icon }
import widgets/toasts
import ../../src/offers
import ../../src/overview { Focus, Overview }
import ./circle_alert { CircleAlert }
import ./diagram { Diagram }
import ./handover { LeadsDialog, LeadsOfferLine }
import ./layout { Shell }
import ./parts { TaskLine }
import ./ranking_table { RankingTable }
import ./task_chains { Behind }
import ./wording { count_people, listed, names, people_are, whose }

view OverviewScreen(edit chosen: Text = "") at "/overview" in Shell {
  live whole = await Server.overview.whole()
  live focus = await Server.overview.focus(@chosen)
  live handovers = await Server.offers.for_leads()
  var offering: Text? = none

  <title>"Overview"</title>
  <main class="flow">
    <header>
      <hgroup><h1>{headline(@whole)}</h1><p class="totals">{totals(@whole)}</p></hgroup>
      <button on.click={await copy_summary(@whole)}>
        <Icon name={icons.clipboard_copy}/>"Copy summary"
      </button>
    </header>
    for circle in @whole.circles key circle.members[0].card.id {
      <CircleAlert members={circle.members} people={circle.people}/>
    }
    if @whole.ranking.first() is some(top) and not top.people.is_empty() {
      <p class="advice">
        <Icon name={icons.key_round}/>
        <span>
          <strong>"{whose(top.card)} would free the most people."</strong>
          " It holds up {names(top.people)}."
        </span>
      </p>
    }
    <RankingTable ranking={@whole.ranking} handovers={@handovers} on.hand_over={@offering = value}/>
    <section>
      <hgroup>
        <h2>"The whole diagram"</h2>
        <p>
          "Each arrow points at the task that's being waited on. Choose a task to follow its chains."
        </p>
      </hgroup>
      if @whole.links.is_empty() {
        <p class="empty">"Tasks are drawn here as soon as someone marks a wait."</p>
      } else {
        <Diagram
          whole={@whole}
          focus={@focus}
          on.choose={@chosen = if @chosen == value { "" } else { value }}
        />
      }
      if @focus is some(focus) {
        <FocusPanel focus={focus} on.close={@chosen = ""}>
          <LeadsOfferLine
            all={@handovers}
            task_id={focus.card.id}
            on.hand_over={@offering = focus.card.id}
          />
        </FocusPanel>
      }
    </section>
    <LeadsDialog all={@handovers} task_id={edit @offering}/>
  </main>
}

view FocusPanel(focus: Focus, children: view(), on.close) {
  <aside class="card focus" aria-label="The chosen task">
    <div class="row">
      <TaskLine card={focus.card}>
        if not focus.card.note.is_blank() { " · {focus.card.note}" }
      </TaskLine>
      <button class="ghost icon end" aria-label="Close" on.click={on.close()}>
        <Icon name={icons.x}/>
      </button>
    </div>
    children()
    if focus.behind.is_empty() {
      <p class="muted">"Nobody is held up behind this."</p>
    } else {
      <Behind everyone={focus.behind}/>
    }
  </aside>
}

fn headline(whole: Overview) -> Text {
  if whole.links.is_empty() { return "Nobody is waiting on anyone" }
  if whole.people_waiting.is_empty() { return "Nobody is waiting on a teammate" }
  "{people_are(whole.people_waiting.size)} waiting on a teammate"
}

fn totals(whole: Overview) -> Text {
  blocked = whole.cards.size - whole.ranking.size
  "{whole.cards.size.with_noun("current task", "current tasks")}: {blocked} blocked and {whole.ranking.size} unblocked"
}

// The summary is plain text, for pasting into the team's chat.
fn copy_summary(whole: Overview) {
  var lines: List<Text> = [headline(whole)]
  for circle in whole.circles {
    lines.push("Circle: {listed(circle.members.map(member => whose(member.card)))}")
  }

  for at, row in whole.ranking.filter(it => not it.people.is_empty()) {
    lines.push(
      "{at + 1}. {whose(row.card)} holds up {count_people(row.people.size)}: {names(row.people)}"
    )
  }

  if await Clipboard.write(lines.join("\n")) {
    toasts.show("The summary is ready to paste.", kind: :success)
  } else {
    toasts.show("Your browser didn't allow the summary to be copied.", kind: :error)
  }
}
