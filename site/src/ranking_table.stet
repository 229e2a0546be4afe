// The unblocked tasks, by how many people are waiting on each.
import avatar { Avatar }
import fields
import extra/data_table
import ../../src/board { Teammate }
import ../../src/offers { Handover }
import ../../src/ranking { Ranked }
import ./handover { LeadsOfferLine }
import ./parts { Age, TaskLine }
import ./wording { names }

// What the table sorts by. `place` counts from 1, and says which Ranked a row is. `waited` is
// measured up to a fixed time, since only its order matters.
data Row { id: Text, place: Int, title: Text, people: Int, ready_next: Int, waited: Duration? }

Row is fields.Fields

fn Row.new(place: Int, ranked: Ranked) -> Row {
  Row {
    id: ranked.card.id,
    place,
    title: ranked.card.title,
    people: ranked.people.size,
    ready_next: ranked.ready_next.size,
    waited: ranked.awaited_since.map(since => Moment.epoch() - since),
  }
}

pub view RankingTable(ranking: [Ranked], handovers: [Handover], on.hand_over: Text) {
  var shows_all = false
  live awaited_count = ranking.count(ranked => not ranked.people.is_empty())
  live rows = List.filled_by(
    if @shows_all { ranking.size } else { @awaited_count },
    at => Row(at + 1, ranking[at]),
  )
  live columns = [
    data_table.column("title", "Task", cell_class: "wrap"),
    data_table.column("people", "People waiting"),
    data_table.column("ready_next", "Could start at once"),
    data_table.column("waited", "Waited on for"),
  ]

  // A row goes by its task and not its place, so that its Withdraw moves with it.
  live table = data_table.table(@rows, row => row.id, @columns)

  <section class="ranking">
    <header>
      <h2>"Unblocked tasks, by people waiting"</h2>
      if @awaited_count < ranking.size {
        <label>
          <input type="checkbox" role="switch" checked={edit @shows_all}/>
          "Include the {ranking.size - @awaited_count} that nobody waits on"
        </label>
      }
    </header>
    <data_table.Table
      table={@table}
      label="Unblocked tasks"
      empty="Nobody is waiting on an unblocked task."
    >
      view cell(row, field) {
        if ranking.get(row.place - 1) is some(ranked) {
          <Cell place={row.place} ranked={ranked} field={field}>
            <LeadsOfferLine
              all={handovers}
              task_id={ranked.card.id}
              on.hand_over={on.hand_over(ranked.card.id)}
            />
          </Cell>
        }
      }
    </data_table.Table>
    if @table.page_count > 1 { <data_table.Footer table={@table}/> }
  </section>
}

// The children go beside the task.
view Cell(place: Int, ranked: Ranked, field: Str, children: view()) {
  match field {
    "title" => <div class="entry">
      <span class="place">"{place}"</span>
      <div class="row">
        <TaskLine card={ranked.card}>
          if not ranked.card.note.is_blank() { " · {ranked.card.note}" }
        </TaskLine>
        children()
      </div>
    </div>
    "people" => <Crowd class="waiting" people={ranked.people}/>
    "ready_next" => <Crowd class="ready-next" people={ranked.ready_next}/>
    else => if ranked.awaited_since is some(since) { <Age since={since}/> }
  }
}

const most_faces = 6

view Crowd(people: [Teammate], ...span) {
  <span class="crowd" tabindex={if not people.is_empty() { 0 }} data-tip={names(people)} ...>
    <span class="faces wide-only">
      for person in people[..min(people.size, most_faces)] { <Avatar name={person.own_name}/> }
    </span>
    <strong>"{people.size}"</strong>
  </span>
}
