// The first screen lists the queues that someone has a part in, and lets them make their own.
import locale
import router
import ../../src/queues { QueueCard }
import ./layout { Field, Page }

view HomeScreen() at "/" in Page {
  live cards = await Server.queues.mine()

  <h1>"Your queues"</h1>
  if @cards.is_empty() {
    <p class="muted">"You aren't in a queue yet. There are two ways to begin."</p>
  }
  for card in @cards { <QueueLink card={card}/> }
  <section>
    <h2>"Do several managers give you work?"</h2>
    <p class="muted">
      "Make a queue and send them its link. They settle the order among themselves."
    </p>
    <form
      on.submit={
        id = await Server.queues.create(locale.zone_name() else "UTC", form)
        router.push("/queues/{id}")
      }
    >
      <Field label="Name of your queue" name="name" placeholder="Front office" required/>
      <footer><button class="primary">"Make my queue"</button></footer>
    </form>
  </section>
  <section>
    <h2>"Do you share an assistant?"</h2>
    <p class="muted">"Ask them for their queue's link, open it, and ask to join."</p>
  </section>
}

view QueueLink(card: QueueCard) {
  <a class="card queue-card" href="/queues/{card.id}">
    <hgroup><h2>{card.name}</h2><p>"{card.assistant}'s queue"</p></hgroup>
    <div class="row end">
      if card.people_waiting > 0 {
        <span class="badge warning">"{card.people_waiting} asking to join"</span>
      }
      if card.swaps_to_answer > 0 {
        <span class="badge warning">
          "{card.swaps_to_answer.with_noun("swap", "swaps")} to answer"
        </span>
      }
      match card.part {
        :assistant => <span class="badge">"You're the assistant"</span>
        :manager => <span class="badge">"You're a manager"</span>
        else => <span class="badge">"Waiting to be let in"</span>
      }
    </div>
  </a>
}
