// The unfinished tasks of those who have left, for a lead to hand over.
import fields
import extra/data_table
import ../../src/offers { Handover }
import ./handover { LeadsDialog, LeadsOfferLine }

data Row { id: Text, owner: Text, title: Text, note: Text }

Row is fields.Fields

pub view LeftBehind(handovers: [Handover]) {
  var offering: Text? = none
  live rows = handovers.filter(it => it.is_leavers).map(it => Row {
    id: it.card.id,
    owner: it.card.owner.name,
    title: it.card.title,
    note: it.card.note,
  })

  live columns = [
    data_table.column("title", "Task", cell_class: "wrap"),
    data_table.column("owner", "Owner", cell_class: "wrap"),
    data_table.column("offer", "Offer", cell_class: "wrap", has_data: false),
  ]
  live table = data_table.table(@rows, row => row.id, @columns, default_sort: "owner")

  if not @rows.is_empty() {
    <section class="left-behind">
      <hgroup>
        <h2>"Tasks of those who have left"</h2>
        <p>"Offer each to someone on the team. It's theirs once they accept."</p>
      </hgroup>
      <data_table.Table table={@table} label="Tasks of those who have left">
        view cell(row, field) {
          match field {
            "title" => <div>
              <span class="title">{row.title}</span><small class="muted">{row.note}</small>
            </div>
            "owner" => <span class="owner">{row.owner}</span>
            else => <LeadsOfferLine
              all={handovers}
              task_id={row.id}
              on.hand_over={@offering = row.id}
            />
          }
        }
      </data_table.Table>
      if @table.page_count > 1 { <data_table.Footer table={@table}/> }
    </section>
  }
  <LeadsDialog all={handovers} task_id={edit @offering}/>
}
