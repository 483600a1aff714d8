// A picture of the coming working days, each filled with the tasks that it goes to.
import widgets/tooltips
import ../../src/agenda { PlannedDay }
import ../../src/board { Board }
import ./wording

pub view AgendaStrip(shown: Board) {
  <ol class="agenda" aria-label="The days ahead" tabindex="0">
    for day in shown.agenda key "{day.date}" {
      <li>
        <small>{wording.day_name(day.date, shown.today)}</small>
        <div class="stints">
          if day.minutes_gone > 0 {
            <span class="gone" style.width="{percent_of(day, day.minutes_gone)}%"></span>
          }
          for stint in day.stints {
            entry = shown.entries.get(stint.place) else continue
            <span
              class="stint color-{entry.owner.color}"
              class.mine={entry.owner.is_me}
              style.width="{percent_of(day, stint.minutes)}%"
              data-tip="{entry.details.title} · {wording.minutes_as_hours(stint.minutes)}"
            >
              <span>"{entry.number}"</span>
            </span>
          }
        </div>
      </li>
    }
  </ol>
  <tooltips.Tooltips/>
}

fn percent_of(day: PlannedDay, minutes: Int) -> F64 { F64(minutes) * 100.0 / F64(day.minutes) }
