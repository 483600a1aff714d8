// The task at the top of the list, with the assistant's buttons.
import calls
import icons { Icon }
import widgets/dialog
import widgets/relative_time { RelativeTime }
import ../../src/board { Board, Entry }
import ../../src/desk
import ./layout { Field }
import ./marks { Person }
import ./wording

pub view DeskCard(queue_id: Text, shown: Board, first: Entry) {
  live decision = calls.deciding_on(first.details)
  var is_estimating = false

  fn finish() {
    has_swaps = shown.entries.any(it => it.is_in_swap)
    lapses = if has_swaps { ", and the swaps that are waiting will lapse" } else { "" }
    detail = "Every other task will move up one place{lapses}."
    if await dialog.confirm(
      "Finish “{first.details.title}”?",
      detail: detail,
      accept: "It's done",
    ) {
      await Server.desk.finish(queue_id, first.id)
    }
  }

  <div class="card stack desk" class.own-desk={shown.may_work}>
    <div>
      <h2 class="eyebrow">
        if first.is_worked_on { "Working on" } else { "Up next" }
      </h2>
      <p class="headline">{first.details.title}</p>
      <small><Person badge={first.owner}/></small>
    </div>
    if shown.started_at is some(started_at) {
      <p class="muted progress">
        "Started " <RelativeTime at={started_at} is_past={true}/> " · "
        if shown.is_running_over {
          <span class="warning">"running over"</span>
        } else {
          "about {wording.minutes_as_hours(first.minutes_left)} left"
        }
      </p>
    } else {
      <p class="muted">"Once it's started, it can't move."</p>
    }
    if shown.may_work and first.is_worked_on {
      <div class="row">
        <button on.click={@is_estimating = true}>"Update time left"</button>
        <button class="primary" on.click={await finish()}>
          <Icon name={icons.check}/>"Finish"
        </button>
      </div>
    } else if shown.may_work {
      <div class="row">
        <button
          class="primary"
          on.click={await Server.desk.start(queue_id, first.id, @decision.seen)}
        >
          <Icon name={icons.play}/>"Start"
        </button>
      </div>
    }
  </div>
  if @is_estimating {
    <TimeLeftDialog queue_id={queue_id} task_id={first.id} on.close={@is_estimating = false}/>
  }
}

view TimeLeftDialog(queue_id: Text, task_id: Text, on.close) {
  <dialog.Dialog aria-label="Time left" on.close={on.close()}>
    <form
      on.submit={
        await Server.desk.set_hours_left(queue_id, task_id, form)
        on.close()
      }
    >
      <hgroup><h2>"How much is left?"</h2><p>"Everyone's finishing days will follow."</p></hgroup>
      <Field label="Hours left" name="hours" inputmode="decimal" required autofocus/>
      <footer>
        <button type="button" on.click={on.close()}>"Cancel"</button>
        <button class="primary">"Save"</button>
      </footer>
    </form>
  </dialog.Dialog>
}
