// One task in the numbered list.
import calls
import icons { Icon }
import time { Date }
import widgets/dialog
import widgets/menus
import widgets/relative_time { RelativeTime }
import ../../src/board { Entry }
import ../../src/desk
import ../../src/places
import ../../src/work { Hold }
import ./marks { Person, Ticket }
import ./task_forms { EditTaskDialog }
import ./wording

pub view EntryRow(queue_id: Text, entry: Entry, today: Date) {
  var is_editing = false

  <li class="entry" class.started={entry.is_worked_on} class.held={entry.hold is not none}>
    <Ticket number={entry.number} holder={entry.owner}/>
    <div class="what">
      <p>
        <span class="title">{entry.details.title}</span>
        if entry.is_worked_on { " " <span class="badge primary">"In progress"</span> }
        if entry.hold is not none {
          " " <span class="badge warning"><Icon name={icons.pause}/>"On hold"</span>
        }
        if entry.is_in_swap { " " <span class="badge">"Swap proposed"</span> }
      </p>
      <small>
        <Person badge={entry.owner}/>" · {wording.hours(entry.details.hours)}"
        if entry.was_started and not entry.is_worked_on {
          " · {wording.minutes_as_hours(entry.minutes_left)} left"
        }
      </small>
      if not entry.details.note.is_blank() { <p class="note">{entry.details.note}</p> }
      if entry.hold is some(hold) {
        <HoldNote queue_id={queue_id} entry={entry} hold={hold}/>
      }
    </div>
    <div class="when">
      if entry.finishes is some(day) {
        <span class="sr-only">"Expected "</span>
        <p class="day">{wording.day_name(day, today)}</p>
      }
      if entry.details.needed_by is some(needed_by) {
        <small class={if entry.is_late { "danger" } else { "muted" }}>
          if entry.is_late { "Misses " } else { "Needed by " }
          {wording.short_date(needed_by, today)}
        </small>
      }
    </div>
    <div class="actions">
      if entry.offer_id is some(offer_id) {
        <a
          class="button small"
          href="/queues/{queue_id}/swaps/for/{entry.id}?offer={offer_id}"
          aria-label="Ask for place {entry.number}"
        >
          <Icon name={icons.arrow_up_down}/><span class="wide-only">"Ask"</span>
        </a>
      }
      if entry.may_withdraw {
        <OwnMenu queue_id={queue_id} entry={entry} on.change={@is_editing = true}/>
      }
    </div>
    if @is_editing {
      <EditTaskDialog queue_id={queue_id} entry={entry} on.close={@is_editing = false}/>
    }
  </li>
}

view HoldNote(queue_id: Text, entry: Entry, hold: Hold) {
  <div class="hold">
    <div>
      <p class="reason">{hold.reason}</p>
      <small>"Hold began " <RelativeTime at={hold.since} is_past={true}/></small>
    </div>
    if entry.may_release {
      <button
        class="small"
        aria-label="Release {entry.details.title}"
        on.click={await Server.desk.release(queue_id, entry.id, hold.id)}
      >
        "Release"
      </button>
    }
  </div>
}

view OwnMenu(queue_id: Text, entry: Entry, on.change) {
  live title = entry.details.title
  live decision = calls.deciding_on(entry.details)

  action withdraw() {
    skip if running

    // The task may move while the question is open.
    number = entry.number
    detail = "You'll give up place {number}, and the tasks behind it will move up."
    if await dialog.confirm(
      "Withdraw “{@title}”?",
      detail: detail,
      accept: "Withdraw it",
      is_destructive: true,
    ) {
      await Server.places.withdraw(queue_id, entry.id, number, @decision.seen)
    }
  }

  <menus.Menu aria-label="Options for {@title}" class="ghost icon">
    view label() { <Icon name={icons.ellipsis}/> }
    if entry.may_edit {
      <menus.MenuItem on.click={on.change()}>"Edit"</menus.MenuItem>
    }
    <menus.MenuItem on.click={withdraw()}>"Withdraw"</menus.MenuItem>
  </menus.Menu>
}
