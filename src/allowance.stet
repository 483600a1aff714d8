// How much one account may add to the server in a day.
import calls
import time
import server/backend { Tx }
import ./schedule { day_text }
import ./state { State }

pub const changes_per_day = 1_000

// Counts this change, or refuses it. The count is saved with the change, so it's undone if that's
// refused for some other reason.
pub fn spend(edit db: State, tx: Tx) {
  claim fails == (((old db).tallies.row((tx.user_id, time.date(tx.now))) else 0) >= 1_000)

  today = time.date(tx.now)
  made = db.tallies.get((tx.user_id, today)) else 0
  if made >= changes_per_day {
    tomorrow = day_text(time.date(tx.now + 24h), today)
    fail calls.invalid(
      "You've reached today's limit of {changes_per_day.with_commas()} changes. It lifts at 00:00 UTC on {tomorrow}."
    )
  }

  db.tallies.put((tx.user_id, today), made + 1)
}
