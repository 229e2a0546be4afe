// The lead's screen. For an engineer the query is refused, and they get the error page.
import icons { Icon }
import widgets/toasts
import ../../src/overview { Overview }
import ./circle_alert { CircleAlerts }
import ./layout { Shell }
import ./ranking_table { RankingTable }
import ./wording { count_people, listed, names, people_are, whose }

view OverviewScreen() at "/overview" in Shell {
  live whole = await Server.overview.whole()

  <title>"Overview"</title>
  <main class="flow">
    <header>
      <hgroup><h1>{headline(@whole)}</h1><p class="totals">{totals(@whole)}</p></hgroup>
      <button on.click={await copy_summary(@whole)}>
        <Icon name={icons.clipboard_copy}/>"Copy summary"
      </button>
    </header>
    <CircleAlerts circles={@whole.circles}/>
    if @whole.ranking.first() is some(top) and not top.people.is_empty() {
      <p class="advice">
        <Icon name={icons.key_round}/>
        <span>
          <strong>"{whose(top.card)} would free the most people."</strong>
          " It holds up {names(top.people)}."
        </span>
      </p>
    }
    <RankingTable ranking={@whole.ranking}/>
  </main>
}

fn headline(whole: Overview) -> Text {
  if whole.people_waiting.is_empty() { return "Nobody is waiting on anyone" }
  "{people_are(whole.people_waiting.size)} waiting on a teammate"
}

fn totals(whole: Overview) -> Text {
  blocked = whole.cards.size - whole.ranking.size
  "{whole.cards.size.with_noun("current task", "current tasks")}: {blocked} blocked and {whole.ranking.size} unblocked"
}

// The summary is plain text, for pasting into the team's chat.
fn copy_summary(whole: Overview) {
  var lines: List<Text> = [headline(whole)]
  for circle in whole.circles {
    lines.push("Circle: {listed(circle.members.map(member => whose(member.card)))}")
  }

  for at, row in whole.ranking.filter(it => not it.people.is_empty()) {
    lines.push(
      "{at + 1}. {whose(row.card)} holds up {count_people(row.people.size)}: {names(row.people)}"
    )
  }

  if await Clipboard.write(lines.join("\n")) {
    toasts.show("The summary is ready to paste.", kind: :success)
  } else {
    toasts.show("Your browser didn't allow the summary to be copied.", kind: :error)
  }
}
