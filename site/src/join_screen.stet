// Where the link that an assistant hands out leads.
import ../../src/queues
import ../../src/team
import ./layout { Page }

view JoinScreen(queue_id: Text) at "/join/{queue_id}" in Page {
  live queue = await Server.queues.one(queue_id)

  <title>"Join {@queue.name}"</title>
  <div class="card stack">
    <hgroup><h1>{@queue.name}</h1><p>"{@queue.assistant}'s queue"</p></hgroup>
    <p>
      "{@queue.assistant} works down one numbered list. As a manager you add tasks, rearrange them among the places that you hold, and trade with the others to move higher."
    </p>
    <div class="row">
      match @queue.part {
        :stranger => <button class="primary" on.click={await Server.team.ask_to_join(queue_id)}>
          "Ask to join"
        </button>
        :waiting => <p class="alert" role="status">
          "You've asked to join. {@queue.assistant} has yet to let you in."
        </p>
        :assistant | :manager => <a class="button primary" href="/queues/{queue_id}">
          "Open the queue"
        </a>
      }
    </div>
  </div>
}
