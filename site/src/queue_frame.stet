// What goes around each of a queue's screens.
import icons { Icon }
import router
import ../../src/queues
import ./layout { AccountMenu, Layout }
import ../../src/account

pub view QueueFrame(queue_id: Text, children: view()) at "/queues/{queue_id}" in Layout {
  live my_name = await Server.account.my_name()
  live queue = await Server.queues.one(queue_id)
  live section = router.segments().get(2) else ""

  task live { await Server.follow_changes() }

  // Finishing days move as time passes, even while nobody changes anything.
  task follow_clock {
    loop {
      await sleep(1m)
      Server.refresh()
    }
  }

  <title>{@queue.name}</title>
  <div class="shell">
    <header>
      <a class="brand" href="/">
        <Icon name={icons.list_ordered}/><span class="shortened">{@queue.name}</span>
      </a>
      <nav>
        <a href="/queues/{queue_id}" aria-current={if @section == "" { "page" }}>
          <Icon name={icons.rows_3}/>"Queue"
        </a>
        <a href="/queues/{queue_id}/swaps" aria-current={if @section == "swaps" { "page" }}>
          <Icon name={icons.arrow_up_down}/>"Swaps"<Count count={@queue.swaps_to_answer}/>
        </a>
        <a href="/queues/{queue_id}/history" aria-current={if @section == "history" { "page" }}>
          <Icon name={icons.list_checks}/>"History"
        </a>
        <a href="/queues/{queue_id}/team" aria-current={if @section == "team" { "page" }}>
          <Icon name={icons.users}/>"Team"<Count count={@queue.people_waiting}/>
        </a>
        <a href="/queues/{queue_id}/hours" aria-current={if @section == "hours" { "page" }}>
          <Icon name={icons.calendar_clock}/>"Hours"
        </a>
      </nav>
      <AccountMenu name={@my_name}/>
    </header>
    children()
  </div>
}

view Count(count: Int) {
  if count > 0 {
    <span class="count">"{count}"<span class="sr-only">" waiting"</span></span>
  }
}
