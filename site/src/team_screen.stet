// The managers who share the assistant, and those who are asking to.
import browser
import router
import widgets/dialog
import widgets/toasts
import ../../src/team { Member }
import ./marks { Person }
import ./queue_frame { QueueFrame }
import ../../src/queues

view TeamScreen(queue_id: Text) at "/queues/{queue_id}/team" in QueueFrame {
  live queue = await Server.queues.one(queue_id)
  live people = await Server.team.list(queue_id)

  <main class="flow narrow">
    <hgroup><h1>"Team"</h1><p>"The managers who share {@queue.assistant}'s time."</p></hgroup>
    if @people.managers.is_empty() {
      <p class="empty">"No managers yet. Send them the link below."</p>
    }
    <ul class="list managers">
      for member in @people.managers { <ManagerRow queue_id={queue_id} member={member}/> }
    </ul>
    if not @people.waiting.is_empty() {
      <section>
        <h2>"Asking to join"</h2>
        <ul class="list">
          for member in @people.waiting { <NewcomerRow queue_id={queue_id} member={member}/> }
        </ul>
      </section>
    }
    <Invitation queue_id={queue_id} assistant={@queue.assistant}/>
  </main>
}

view ManagerRow(queue_id: Text, member: Member) {
  live name = member.badge.name

  fn remove(question: Str, verb: Str) {
    detail = "Tasks that are waiting or on hold will be withdrawn, and their places given up."
    if not await dialog.confirm(question, detail: detail, accept: verb, is_destructive: true) {
      return
    }

    is_leaving = member.badge.is_me
    await Server.team.remove(queue_id, member.id)
    if is_leaving { router.push("/") }
  }

  <li>
    <MemberName member={member}/>
    if member.badge.is_me {
      <button on.click={await remove("Leave this queue?", "Leave")}>"Leave this queue"</button>
    } else if member.may_remove {
      <button aria-label="Remove {@name}" on.click={await remove("Remove {@name}?", "Remove")}>
        "Remove"
      </button>
    }
  </li>
}

view NewcomerRow(queue_id: Text, member: Member) {
  live name = member.badge.name

  <li>
    <MemberName member={member}/>
    <button
      aria-label="Turn {@name} away"
      on.click={await Server.team.turn_away(queue_id, member.id)}
    >
      "Turn away"
    </button>
    <button
      class="primary"
      aria-label="Let {@name} in"
      on.click={await Server.team.let_in(queue_id, member.id)}
    >
      "Let in"
    </button>
  </li>
}

view MemberName(member: Member) {
  <div>
    <Person badge={member.badge}/>
    if member.email is some(email) { <small>{email}</small> }
  </div>
}

view Invitation(queue_id: Text, assistant: Str) {
  var link = ""

  // The server draws this view too, and only a browser knows the site's address.
  task find_link { @link = "{window.origin}/join/{queue_id}" }

  fn copy_link() {
    is_copied = await Clipboard.write(@link)
    toasts.show(if is_copied { "The link is copied." } else { "Select the link to copy it." })
  }

  <section>
    <h2>"Invite a manager"</h2>
    <p class="muted">
      "Whoever opens this link can ask to join. They see no tasks until {assistant} lets them in."
    </p>
    <div class="input">
      <input aria-label="Link for managers" readonly value={@link}/>
      <button class="ghost small" on.click={await copy_link()}>"Copy"</button>
    </div>
  </section>
}
