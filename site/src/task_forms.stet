// The dialogs in which a manager adds a task or edits one.
import editing { Draft }
import widgets/dialog
import widgets/toasts
import ../../src/board { Entry }
import ../../src/places
import ../../src/work { Details }
import ./layout { Field }

pub view NewTaskDialog(queue_id: Text, on.close) {
  var draft = Draft<Details>.blank()

  <dialog.Dialog aria-label="New task" on.close={on.close()}>
    <form
      edits={edit @draft}
      key={queue_id}
      on.submit={
        _ = await Server.places.add(queue_id, form)
        toasts.show("Your task is at the end of the queue.", kind: :success)
        on.close()
      }
    >
      <hgroup>
        <h2>"New task"</h2>
        <p>
          "It takes the last place. You can then move it to another of yours, or ask for a swap."
        </p>
      </hgroup>
      <TaskFields details={edit @draft}/>
      <footer>
        <button type="button" on.click={on.close()}>"Cancel"</button>
        <button class="primary">"Add to the queue"</button>
      </footer>
    </form>
  </dialog.Dialog>
}

pub view EditTaskDialog(queue_id: Text, entry: Entry, on.close) {
  var draft = Draft.of(entry.details)

  <dialog.Dialog aria-label="Edit task" on.close={on.close()}>
    <form
      edits={edit @draft}
      key={entry.id}
      on.submit={
        await Server.places.revise(queue_id, entry.id, form)
        on.close()
      }
    >
      <h2>"Edit task"</h2>
      <TaskFields details={edit @draft}/>
      <footer>
        <button type="button" on.click={on.close()}>"Cancel"</button>
        <button class="primary">"Save"</button>
      </footer>
    </form>
  </dialog.Dialog>
}

view TaskFields(edit details: Draft<Details>) {
  <Field label="Task" value={edit @details.title} required autofocus/>
  <div class="pair">
    <Field label="Estimated hours" value={edit @details.hours} inputmode="decimal" required/>
    <Field label="Needed by (optional)" type="date" value={edit @details.needed_by}/>
  </div>
  <div><label>"Notes (optional)" <textarea value={edit @details.note}></textarea></label></div>
}
