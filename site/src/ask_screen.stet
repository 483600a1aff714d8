// Where a manager sees what a swap would do, and proposes it.
import calls
import router
import ../../src/effect { Effect }
import ../../src/swap_lists
import ../../src/swaps
import ./effect_view { EffectView }
import ./layout { Field }
import ./queue_frame { QueueFrame }

view AskScreen(
  queue_id: Text,
  wanted_id: Text,
  edit offer: Text = "",
) at "/queues/{queue_id}/swaps/for/{wanted_id}" in QueueFrame {
  live preview = await Server.swap_lists.preview(queue_id, wanted_id, @offer)
  live wanted = @preview.effect.falling
  live offered_id = @preview.effect.rising.id

  <main class="flow medium">
    <hgroup>
      <h1>"Ask {@wanted.owner.name} for place {@wanted.before.number}"</h1>
      <p>"If {@wanted.owner.name} accepts, your task and “{@wanted.title}” change places."</p>
    </hgroup>
    <div class="card stack">
      <label>
        "Your task to move up"
        <select value={@offered_id} on.change={@offer = value}>
          for entry in @preview.offers {
            <option value={entry.id}>"{entry.number}. {entry.details.title}"</option>
          }
        </select>
      </label>
      <EffectView effect={@preview.effect} today={@preview.today}/>
      <AskForm queue_id={queue_id} effect={@preview.effect}/>
    </div>
  </main>
}

view AskForm(queue_id: Text, effect: Effect) {
  live decision = calls.deciding_on(effect)

  <form
    on.submit={
      _ = await Server.swaps.propose(queue_id, @decision.seen, form)
      router.push("/queues/{queue_id}/swaps")
    }
  >
    <Field label="Why do you need it? (optional)" name="reason" autocomplete="off"/>
    <footer>
      <button type="button" on.click={router.push("/queues/{queue_id}")}>"Cancel"</button>
      <button class="primary">"Propose swap"</button>
    </footer>
  </form>
}
