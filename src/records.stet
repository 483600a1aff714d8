// What any change has to leave on record. `State.rules` asks these about each queue that changes.
// Like fairness.stet, they don't share the code that made the change.
import ./lineup { Lineup }
import ./work { Task }

// The task that this change finished, if it finished one.
pub fn just_finished(before: Lineup, after: Lineup) -> Task? {
  if before.progress is not none and after.progress is none { before.tasks.first() } else { none }
}
