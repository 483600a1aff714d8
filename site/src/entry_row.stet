// One task in the numbered list.
import time { Date }
import ../../src/board { Entry }
import ./marks { Person, Ticket }
import ./wording

pub view EntryRow(entry: Entry, today: Date) {
  <li class="entry" class.started={entry.is_started}>
    <Ticket number={entry.number} holder={entry.owner}/>
    <div class="what">
      <p>
        <span class="title">{entry.details.title}</span>
        if entry.is_started { " " <span class="badge primary">"In progress"</span> }
      </p>
      <small><Person badge={entry.owner}/>" · {wording.hours(entry.details.hours)}"</small>
      if not entry.details.note.is_blank() { <p class="note">{entry.details.note}</p> }
    </div>
    <div class="when">
      <span class="sr-only">"Expected "</span>
      <p class="day">{wording.day_name(entry.finishes, today)}</p>
      if entry.details.needed_by is some(needed_by) {
        <small class.danger={entry.is_late}>
          if entry.is_late { "Late for " } else { "Needed by " }
          {wording.short_date(needed_by, today)}
        </small>
      }
    </div>
  </li>
}
