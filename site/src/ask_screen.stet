// Where a manager sees what a swap would do, and proposes it.
import calls
import router
import ../../src/effect { Effect }
import ../../src/swap_lists
import ../../src/swaps
import ./effect_view { EffectView }
import ./layout { Field }
import ./queue_frame { QueueFrame }

view AskScreen(
  queue_id: Text,
  wanted_id: Text,
  edit offer: Text = "",
) at "/queues/{queue_id}/swaps/for/{wanted_id}" in QueueFrame {
  live preview = await Server.swap_lists.preview(queue_id, wanted_id, @offer)
  live wanted = @preview.effect.falling

  // After a new choice, the preview is of the earlier task until the next one arrives.
  live is_shown = @preview.effect.rising.id == @offer

  <main class="flow medium">
    <hgroup>
      <h1>"Ask {@wanted.owner.name} for place {@wanted.before.number}"</h1>
      <p>"If {@wanted.owner.name} accepts, your task and “{@wanted.title}” change places."</p>
    </hgroup>
    <div class="card stack">
      <label>
        "Your task to move up"
        <select value={@offer} on.change={@offer = value}>
          for entry in @preview.offers {
            <option value={entry.id}>"{entry.number}. {entry.details.title}"</option>
          }
        </select>
      </label>
      if @is_shown {
        <EffectView effect={@preview.effect} today={@preview.today}/>
      } else {
        <p class="muted" role="status">"Working out what this swap would do…"</p>
      }
      <AskForm queue_id={queue_id} effect={@preview.effect} is_shown={@is_shown}/>
    </div>
  </main>
}

view AskForm(queue_id: Text, effect: Effect, is_shown: Bool) {
  live decision = calls.deciding_on(effect)

  <form
    on.submit={
      if not is_shown {
        fail calls.invalid("Nothing was proposed. Press again once you've seen the swap's effect.")
      }

      _ = await Server.swaps.propose(queue_id, @decision.seen, form)
      router.push("/queues/{queue_id}/swaps")
    }
  >
    <Field label="Why do you need it? (optional)" name="reason" autocomplete="off"/>
    <footer>
      <button type="button" on.click={router.push("/queues/{queue_id}")}>"Cancel"</button>
      <button class="primary">"Propose swap"</button>
    </footer>
  </form>
}
