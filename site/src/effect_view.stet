// What a swap would do: first for each manager, and then for each task that it touches.
import fields
import time { Date }
import extra/data_table
import ../../src/effect { Effect, Impact, Shift }
import ./marks { Person, Ticket }
import ./wording

data Row { shift: Shift }

Row is fields.Fields

pub view EffectView(effect: Effect, today: Date) {
  live rows = rows_of(effect)
  live columns = [
    data_table.column("task", "After the swap", cell_class: "wrap", has_data: false),
    data_table.column("before", "Expected now", width: 130, has_data: false),
    data_table.column("after", "Would finish", width: 130, has_data: false),
    data_table.column("change", "Change", width: 215, has_data: false),
  ]

  // The table has no `max-height`, so that the page's button can't be reached before its last row.
  live table = data_table.table(@rows, row => row.shift.id, @columns, is_paged: false)

  <ul class="impacts">
    for impact in effect.impacts key impact.manager.id { <ImpactTile impact={impact}/> }
  </ul>
  <data_table.Table table={@table} label="Finishing days" class="shifts">
    view cell(row, field) {
      match field {
        "task" => <ShiftedTask shift={row.shift}/>
        "before" => <span class="before muted">
          {finishing_day(row.shift.before.finishes, today)}
        </span>
        "after" => <span class="after">{finishing_day(row.shift.after.finishes, today)}</span>
        else => <Change shift={row.shift}/>
      }
    }
  </data_table.Table>
  <small class="muted">"Every other task keeps its place and its finishing day."</small>
}

fn finishing_day(day: Date?, today: Date) -> Text {
  if day is some(date) { wording.day_name(date, today) } else { "On hold" }
}

fn rows_of(effect: Effect) -> List<Row> {
  var rows = effect.between.map(shift => Row { shift })
  rows.insert(0, Row { shift: effect.rising })
  rows.push(Row { shift: effect.falling })
  rows
}

view ImpactTile(impact: Impact) {
  <li>
    <Person badge={impact.manager}/>
    if impact.sooner > 0 {
      " " <span class="success">"{impact.sooner.with_noun("task", "tasks")} sooner"</span>
    }
    if impact.later > 0 {
      " " <span class="warning">"{impact.later.with_noun("task", "tasks")} later"</span>
    }
    if impact.sooner == 0 and impact.later == 0 { " " <span class="muted">"no change"</span> }
  </li>
}

view ShiftedTask(shift: Shift) {
  <div class="place">
    <Ticket number={shift.after.number} holder={shift.owner}/>
    <div class="what">
      <p class="title">{shift.title}</p>
      <small>
        <Person badge={shift.owner}/>" · {wording.hours(shift.hours)} · "
        if shift.before.number == shift.after.number {
          "stays"
        } else {
          <strong>"moves from {shift.before.number}"</strong>
        }
      </small>
    </div>
  </div>
}

view Change(shift: Shift) {
  (some(before), some(after)) = (shift.before.finishes, shift.after.finishes) else return
  delay = time.days_between(before, after)
  days = delay.abs().with_noun("day", "days")

  <span class="change">
    if delay < 0 {
      <span class="success">"{days} sooner"</span>
    } else if delay > 0 {
      <span class="warning">"{days} later"</span>
    } else {
      <span class="muted">"Same day"</span>
    }
    match (shift.before.is_late, shift.after.is_late) {
      (false, true) => { " " <span class="badge danger">"Becomes late"</span> }
      (true, true) => { " " <span class="badge">"Still late"</span> }
      (true, false) => { " " <span class="badge success">"Back on time"</span> }
      (false, false) => {}
    }
  </span>
}
