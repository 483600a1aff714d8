// What has been finished, and everything that has happened to the list.
import locale
import extra/data_table { DataTable }
import widgets/relative_time { RelativeTime }
import ../../src/history { Activity, DoneTask, Share }
import ./marks { Person }
import ./queue_frame { QueueFrame }
import ./wording

view HistoryScreen(
  queue_id: Text,
  before: Text = "",
) at "/queues/{queue_id}/history" in QueueFrame {
  live shares = await Server.history.shares(queue_id)
  live finished = await Server.history.finished(queue_id)
  live activity = await Server.history.activity(queue_id, before)

  <main class="flow">
    <hgroup>
      <h1>"History"</h1><p>"Whose work was finished in the last 30 days, by its estimates."</p>
    </hgroup>
    <dl class="stats">
      for share in @shares key share.manager.id { <ShareTile share={share}/> }
    </dl>
    <div class="board">
      <section class="stack"><h2>"Finished"</h2><FinishedTable finished={@finished}/></section>
      <section class="stack">
        <h2>"Activity"</h2>
        <ActivityList activity={@activity}/>
        <nav class="row" aria-label="Activity">
          if before != "" { <a href="/queues/{queue_id}/history">"Latest"</a> }
          if @activity.next is some(next) {
            <a class="end" href="/queues/{queue_id}/history?before={next}">"Older"</a>
          }
        </nav>
      </section>
    </div>
  </main>
}

view ShareTile(share: Share) {
  <div>
    <dt><Person badge={share.manager}/></dt>
    <dd>{wording.minutes_as_hours(share.minutes)}</dd>
    <dd>{share.tasks.with_noun("task", "tasks")}</dd>
  </div>
}

view FinishedTable(finished: List<DoneTask>) {
  live columns = [
    data_table.column("title", "Task", cell_class: "wrap"),
    data_table.column("owner.name", "For", filter: true, cell_class: "wrap"),
    data_table.column("hours", "Estimate"),
    data_table.column("day", "Finished"),
  ]
  live table = data_table.table(finished, done => done.id, @columns, default_sort: "-day")

  <DataTable table={@table} label="Finished tasks" empty="Nothing has been finished yet.">
    view cell(done, field) {
      match field {
        "owner.name" => <Person badge={done.owner}/>
        "hours" => "{wording.hours(done.hours)}"
        "day" => "{locale.date(done.day)}"
        else => "{done.title}"
      }
    }
  </DataTable>
}

view ActivityList(activity: Activity) {
  if activity.happenings.is_empty() { <p class="muted">"Nothing has happened yet."</p> }
  <ul class="list activity">
    for happening in activity.happenings {
      <li>
        <div class="what">
          <p><Person badge={happening.actor}/>" {happening.text}"</p>
          <small><RelativeTime at={happening.at} is_past={true}/></small>
        </div>
      </li>
    }
  </ul>
}
