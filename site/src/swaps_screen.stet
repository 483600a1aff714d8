// The swaps that are waiting for an answer, with those for you to answer first.
import calls
import time { Date }
import widgets/dialog
import widgets/relative_time { RelativeTime }
import widgets/toasts
import ../../src/swap_lists { OpenSwap }
import ../../src/swaps
import ./effect_view { EffectView }
import ./layout { Field }
import ./past_swaps { PastSwaps }
import ./queue_frame { QueueFrame }

view SwapsScreen(queue_id: Text) at "/queues/{queue_id}/swaps" in QueueFrame {
  live listed = await Server.swap_lists.open(queue_id)
  live past = await Server.swap_lists.past(queue_id)

  <main class="flow medium">
    <hgroup>
      <h1>"Swaps"</h1>
      <p>"Whoever holds the place decides. A swap lapses if either task changes position first."</p>
    </hgroup>
    if @listed.open.is_empty() {
      <p class="empty card">"No swap is waiting for an answer."</p>
    }
    for swap in @listed.open.sorted_by(it => not it.effect.falling.owner.is_me) {
      <SwapCard queue_id={queue_id} swap={swap} today={@listed.today}/>
    }
    if not @past.is_empty() { <PastSwaps queue_id={queue_id} past={@past}/> }
  </main>
}

view SwapCard(queue_id: Text, swap: OpenSwap, today: Date) {
  live proposer = swap.effect.rising.owner
  live holder = swap.effect.falling.owner
  live decision = calls.deciding_on(swap.effect)
  var is_declining = false

  fn accept() {
    await Server.swaps.accept(queue_id, swap.id, @decision.seen)
    toasts.show("The two tasks have changed places.", kind: :success)
  }

  <article class="card stack swap">
    <hgroup>
      <h2>
        if @proposer.is_me { "You ask " } else { "{@proposer.name} asks " }
        if @holder.is_me { "you" } else { {@holder.name} }
        " for place {swap.effect.falling.before.number}, and"
        if @proposer.is_me { " offer" } else { " offers" }
        " place {swap.effect.rising.before.number}"
      </h2>
      <p>"Proposed " <RelativeTime at={swap.made_at} is_past={true}/></p>
    </hgroup>
    if not swap.reason.is_blank() { <blockquote>{swap.reason}</blockquote> }
    <EffectView effect={swap.effect} today={today}/>
    if @holder.is_me {
      <div class="row">
        <button class="end" on.click={@is_declining = true}>"Decline"</button>
        <button class="primary" on.click={await accept()}>"Accept swap"</button>
      </div>
    } else if @proposer.is_me {
      <div class="row">
        <button class="end" on.click={await Server.swaps.take_back(queue_id, swap.id)}>
          "Take it back"
        </button>
      </div>
    }
    if @is_declining {
      <DeclineDialog queue_id={queue_id} swap_id={swap.id} on.close={@is_declining = false}/>
    }
  </article>
}

view DeclineDialog(queue_id: Text, swap_id: Text, on.close) {
  <dialog.Dialog aria-label="Decline this swap" on.close={on.close()}>
    <form on.submit={await Server.swaps.decline(queue_id, swap_id, form)}>
      <h2>"Keep your place?"</h2>
      <Field label="Your reply (optional)" name="reply" autocomplete="off" autofocus/>
      <footer>
        <button type="button" on.click={on.close()}>"Cancel"</button>
        <button class="primary">"Decline swap"</button>
      </footer>
    </form>
  </dialog.Dialog>
}
