// How the latest swaps ended.
import widgets/relative_time { RelativeTime }
import ../../src/swap_lists { PastSwap }

pub view PastSwaps(queue_id: Str, past: List<PastSwap>) {
  <section>
    <h2>"Lately"</h2>
    <ul class="list past-swaps">
      for swap in past { <PastSwapRow queue_id={queue_id} swap={swap}/> }
    </ul>
  </section>
}

view PastSwapRow(queue_id: Str, swap: PastSwap) {
  <li>
    <div class="what">
      <p>"{swap.proposer} asked {swap.holder} to swap “{swap.offered}” with “{swap.wanted}”"</p>
      <small>
        <RelativeTime at={swap.closed_at} is_past={true}/>
        match swap.outcome {
          :declined(reply) if not reply.is_blank() => " · {swap.holder} replied: {reply}"
          :lapsed => " · One of them changed position, or was started or put on hold, before there was an answer."
          else => {}
        }
      </small>
    </div>
    if swap.may_ask_again {
      <a
        class="button small"
        href="/queues/{queue_id}/swaps/for/{swap.wanted_id}?offer={swap.offered_id}"
      >
        "Ask again"
      </a>
    }
    match swap.outcome {
      :accepted => <span class="badge success">"Accepted"</span>
      :declined(_) => <span class="badge danger">"Declined"</span>
      :taken_back => <span class="badge">"Taken back"</span>
      :lapsed => <span class="badge warning">"Lapsed"</span>
    }
  </li>
}
