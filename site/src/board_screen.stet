// A queue's main screen: the numbered list, and when each task should be finished.
import icons { Icon }
import ../../src/board { Board }
import ../../src/queues
import ./agenda_strip { AgendaStrip }
import ./desk_card { DeskCard, IdleDeskCard }
import ./entry_row { EntryRow }
import ./own_places { OwnPlaces }
import ./queue_frame { QueueFrame }
import ./task_forms { NewTaskDialog }
import ./wording

view BoardScreen(queue_id: Text) at "/queues/{queue_id}" in QueueFrame {
  live queue = await Server.queues.one(queue_id)
  live shown = await Server.board.show(queue_id)
  var is_adding = false

  <main class="flow">
    <header>
      <hgroup><h1>"{@queue.assistant}'s queue"</h1><p class="summary">{summary(@shown)}</p></hgroup>
      if @shown.may_add {
        <button class="primary" on.click={@is_adding = true}>
          <Icon name={icons.plus}/>"Add a task"
        </button>
      }
    </header>
    if @queue.swaps_to_answer > 0 {
      <p class="alert primary">
        <span>
          "You have {@queue.swaps_to_answer.with_noun("swap", "swaps")} to answer. "
          <a href="/queues/{queue_id}/swaps">"Have a look"</a>
        </span>
      </p>
    }
    if not @shown.agenda.is_empty() { <AgendaStrip shown={@shown}/> }
    <div class="board">
      <div>
        if @shown.entries.is_empty() {
          <NoTasks queue_id={queue_id} may_add={@shown.may_add}/>
        } else {
          <div class="entries-heading eyebrow" aria-hidden="true">
            <span>"In order"</span><span>"Expected to finish"</span>
          </div>
        }
        <ol class="entries" aria-label="The queue">
          for entry in @shown.entries {
            <EntryRow queue_id={queue_id} entry={entry} today={@shown.today}/>
          }
        </ol>
      </div>
      <aside class="stack">
        if @shown.current is some(place) and @shown.entries.get(place) is some(current) {
          <DeskCard key={current.id} queue_id={queue_id} shown={@shown} current={current}/>
        } else if not @shown.entries.is_empty() {
          <IdleDeskCard may_work={@shown.may_work}/>
        }
        if @shown.may_add {
          <OwnPlaces queue_id={queue_id} entries={@shown.entries}/>
        }
      </aside>
    </div>
  </main>
  if @is_adding {
    <NewTaskDialog queue_id={queue_id} on.close={@is_adding = false}/>
  }
}

fn summary(shown: Board) -> Text {
  if shown.entries.is_empty() { return "Nothing is waiting." }
  tasks = shown.entries.size.with_noun("task", "tasks")
  last_day = shown.entries.filter_map(it => it.finishes).max()
    else return "{tasks} · {shown.entries.size} on hold"
  to_do = shown.entries.filter(it => it.finishes is not none)
  work = wording.minutes_as_hours(to_do.sum(it => it.minutes_left))
  (held, day) = (shown.entries.size - to_do.size, wording.short_date(last_day, shown.today))
  if held == 0 { return "{tasks} · {work} to go · all done by {day}" }
  "{tasks} · {held} on hold · {work} to go · the rest done by {day}"
}

view NoTasks(queue_id: Str, may_add: Bool) {
  <div class="empty card">
    if may_add {
      <p>"The queue is empty, so the next task that's added will be number 1."</p>
    } else {
      <p>"The tasks that your managers add will line up here."</p>
      <a class="button" href="/queues/{queue_id}/team">"Invite a manager"</a>
    }
  </div>
}
