// When the assistant works. Everyone can see it, and the assistant can change it.
import locale
import time { Date }
import ../../src/hours { WorkingHours }
import ../../src/schedule { TimeOff, Week }
import ../../src/work { Title }
import ./layout { Field }
import ./queue_frame { QueueFrame }
import ./week_form { WeekForm, weekdays }
import ./wording { short_date }

view HoursScreen(queue_id: Text) at "/queues/{queue_id}/hours" in QueueFrame {
  live shown = await Server.hours.show(queue_id)

  // The task that was being worked on, if the days off that were last added or removed had begun.
  var unchanged: Title? = none

  <main class="flow narrow">
    <hgroup><h1>"Working hours"</h1><p>"Every finishing day is worked out from these."</p></hgroup>
    <div class="card stack">
      <p class="headline">{describe_week(@shown.week)}</p>
      if @shown.may_change { <WeekForm queue_id={queue_id} week={@shown.week}/> }
    </div>
    <DaysOff
      queue_id={queue_id}
      shown={@shown}
      unchanged={@unchanged}
      on.change={@unchanged = if value.first <= @shown.today { @shown.worked_on } else { none }}
    />
  </main>
}

view DaysOff(queue_id: Text, shown: WorkingHours, unchanged: Title?, on.change: TimeOff) {
  fn add(off: TimeOff) {
    await Server.hours.add_time_off(queue_id, off)
    await on.change(off)
  }

  fn remove(off: TimeOff) {
    await Server.hours.remove_time_off(queue_id, off)
    await on.change(off)
  }

  <section>
    <h2>"Days off"</h2>
    if shown.time_off.is_empty() { <p class="muted">"None are planned."</p> }
    <ul class="list days-off">
      for off in shown.time_off key "{off.first} {off.last}" {
        days = describe_time_off(off, shown.today)
        <li>
          <div>{days}</div>
          if shown.may_change {
            <button aria-label="Remove {days}" on.click={await remove(off)}>"Remove"</button>
          }
        </li>
      }
    </ul>
    <div role="status">
      if unchanged is some(title) {
        <p class="alert warning">
          <span>
            "The time left on “{title}” hasn't changed, since days off only count from when they're added or removed. If it's wrong, use "
            <a href="/queues/{queue_id}">"Update time left"</a>" on the queue's screen."
          </span>
        </p>
      }
    </div>
    if shown.may_change {
      <form
        on.submit={
          await add(form)
          form.reset()
        }
      >
        <div class="pair">
          <Field label="First day off" name="first" type="date" required/>
          <Field label="Last day off" name="last" type="date" required/>
        </div>
        <footer><button>"Add days off"</button></footer>
      </form>
    }
  </section>
}

fn describe_week(week: Week) -> Text {
  names =
    weekdays.filter(day => week.days.has(day)).map(day => locale.weekday_name(day, short: true))
  "{names.join(", ")} · {locale.time(week.starts_at)} to {locale.time(week.ends_at)} · {week.zone}"
}

fn describe_time_off(off: TimeOff, today: Date) -> Text {
  if off.first == off.last { return short_date(off.first, today) }
  "{short_date(off.first, today)} to {short_date(off.last, today)}"
}
