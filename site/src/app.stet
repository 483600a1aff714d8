// The page. Each screen is a view with an address. To add one, write it in a file of its own and
// import that file here.
import calls { CallError }
import router
import site
import ./layout { VisitorPage }
import ./account_screen
import ./home_screen
import ./people_screen
import ./reset_screens
import ./welcome { Welcome }
import ./join_screen
import ./team_screen
import ./board_screen
import ./ask_screen
import ./swaps_screen
import ./hours_screen
import ./history_screen

// The page's settings, which an ordinary app leaves as they are.
const config = site.Config {}

// This takes a screen's place if there's no such address, or if a query that the screen awaits is
// refused.
view ErrorPage(error: CallError) at else in VisitorPage {
  // If a session has just ended, the layout is already offering a sign-in.
  if error.kind is :signed_out and not Server.session_ended {
    <Welcome/>
  } else {
    <h1>{error.message}</h1>
    <div class="row">
      if router.segments() is ["queues", queue_id, ..] {
        if error.code == "not_in_queue" {
          <a class="button primary" href="/join/{queue_id}">"Join this queue"</a>
        } else if error.kind is :invalid {
          <a class="button primary" href="/queues/{queue_id}">"Back to the queue"</a>
        }
      }
      <a class="button" href="/">"Go to your queues"</a>
    </div>
  }
}
