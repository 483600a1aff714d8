// The current task, with the assistant's buttons.
import calls { Seen }
import icons { Icon }
import widgets/dialog
import widgets/relative_time { RelativeTime }
import ../../src/board { Board, Entry }
import ../../src/desk
import ./layout { Field }
import ./marks { Person }
import ./wording

pub view DeskCard(queue_id: Text, shown: Board, current: Entry) {
  live decision = calls.deciding_on(current.details)
  var is_estimating = false
  var is_holding = false
  var is_finishing = false

  action finish(next: Entry?) {
    skip if running

    @is_finishing = false
    if next is some(named) {
      // allow(unchecked-edit): no refresh changes `named`, which is kept from when the question opened.
      await Server.desk.finish_and_start(queue_id, current.id, named.id, Seen.of(named.details))
    } else {
      await Server.desk.finish(queue_id, current.id)
    }
  }

  <div class="card stack desk" class.own-desk={shown.may_work}>
    <div>
      <h2 class="eyebrow">
        if current.is_worked_on { "Working on" } else { "Up next" }
      </h2>
      <p class="headline">{current.details.title}</p>
      <small><Person badge={current.owner}/></small>
    </div>
    if shown.started_at is some(started_at) {
      <p class="muted progress">
        "Started " <RelativeTime at={started_at} is_past={true}/> " · "
        if shown.is_running_over {
          <span class="warning">"running over"</span>
        } else {
          "about {wording.minutes_as_hours(current.minutes_left)} left"
        }
      </p>
    } else if current.was_started {
      <p class="muted progress">
        "Partly done · {wording.minutes_as_hours(current.minutes_left)} left"
      </p>
    } else {
      <p class="muted">"Once it's started, it can't move."</p>
    }
    if shown.may_work and current.is_worked_on {
      <div class="row">
        <button on.click={@is_estimating = true}>"Update time left"</button>
        <button
          class="primary"
          aria-busy={finish.running}
          on.click={@is_finishing = not finish.running}
        >
          <Icon name={icons.check}/>"Finish"
        </button>
        if shown.may_hold { <HoldButton on.press={@is_holding = true}/> }
      </div>
    } else if shown.may_work {
      <div class="row">
        <button
          class="primary"
          on.click={await Server.desk.start(queue_id, current.id, @decision.seen)}
        >
          <Icon name={icons.play}/>"Start"
        </button>
        if shown.may_hold { <HoldButton on.press={@is_holding = true}/> }
      </div>
    }
  </div>
  if @is_finishing {
    <FinishDialog
      shown={shown}
      entry={current}
      on.finish={finish(value)}
      on.close={@is_finishing = false}
    />
  }
  if @is_estimating {
    <TimeLeftDialog queue_id={queue_id} task_id={current.id} on.close={@is_estimating = false}/>
  }
  if @is_holding {
    <HoldDialog queue_id={queue_id} entry={current} on.close={@is_holding = false}/>
  }
}

pub view IdleDeskCard(may_work: Bool) {
  <div class="card stack desk" class.own-desk={may_work}>
    <div>
      <h2 class="eyebrow">"Up next"</h2>
      <p class="headline">"Everything is on hold"</p>
    </div>
    <p class="muted">"Work can go on once a task is released or added."</p>
  </div>
}

// `on.finish` gets the task to start as well, if that's what was chosen.
view FinishDialog(shown: Board, entry: Entry, on.finish: Entry?, on.close) {
  // This doesn't follow the list, so that the button can't turn into another as it's pressed.
  var next: Entry? = shown.next.map(place => copy shown.entries[place])
  live has_swaps = shown.entries.any(it => it.is_in_swap and it.number > entry.number)
  live lapses = if @has_swaps { ", and their swaps will lapse" } else { "" }

  <dialog.AlertDialog
    class="finish"
    aria-labelledby="finish-title"
    aria-describedby="finish-detail"
    on.close={on.close()}
  >
    <hgroup>
      <h2 id="finish-title">"Finish “{entry.details.title}”?"</h2>
      <p id="finish-detail">"The tasks behind it will move up one place{@lapses}."</p>
    </hgroup>
    <footer>
      <button on.click={on.close()}>"Cancel"</button>
      <button class.primary={@next is none} on.click={on.finish(none)}>"It's done"</button>
      if @next is some(next) {
        <button class="primary" on.click={on.finish(next)}>
          "It's done, start “{next.details.title}”"
        </button>
      }
    </footer>
  </dialog.AlertDialog>
}

view HoldButton(on.press) {
  <button on.click={on.press()}><Icon name={icons.pause}/>"Put on hold"</button>
}

view HoldDialog(queue_id: Text, entry: Entry, on.close) {
  live lapses = if entry.is_in_swap { " Its swaps will lapse." } else { "" }

  <dialog.Dialog aria-label="Hold" on.close={on.close()}>
    <form
      key={entry.id}
      on.submit={
        await Server.desk.hold(queue_id, entry.id, form)
        on.close()
      }
    >
      <hgroup>
        <h2>"Put “{entry.details.title}” on hold?"</h2>
        <p>"It keeps place {entry.number}, and you can carry on with the next task.{@lapses}"</p>
      </hgroup>
      <Field label="What is it waiting for?" name="reason" autocomplete="off" required autofocus/>
      <footer>
        <button type="button" on.click={on.close()}>"Cancel"</button>
        <button class="primary">"Hold it"</button>
      </footer>
    </form>
  </dialog.Dialog>
}

view TimeLeftDialog(queue_id: Text, task_id: Text, on.close) {
  <dialog.Dialog aria-label="Time left" on.close={on.close()}>
    <form
      on.submit={
        await Server.desk.set_hours_left(queue_id, task_id, form)
        on.close()
      }
    >
      <hgroup><h2>"How much is left?"</h2><p>"Everyone's finishing days will follow."</p></hgroup>
      <Field label="Hours left" name="hours" inputmode="decimal" required autofocus/>
      <footer>
        <button type="button" on.click={on.close()}>"Cancel"</button>
        <button class="primary">"Save"</button>
      </footer>
    </form>
  </dialog.Dialog>
}
