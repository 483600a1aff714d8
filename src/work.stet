// One piece of work that a manager has asked for. A form shows the message after each `where`.
import time

pub type Title = Text
  where not it.is_blank() and it.char_count() <= 120, "Name the task in up to 120 characters."

pub type Note = Text where it.char_count() <= 1_000, "Keep it to 1,000 characters."

pub type Hours = Decimal(2) where 0.25 <= it <= 200, "Enter from 0.25 to 200 hours."

// The part of a task that its manager writes.
pub data Details { title: Title, hours: Hours, needed_by: time.Date? = none, note: Note = "" }

pub type Reason = Text
  where not it.is_blank() and it.char_count() <= 200, "Give a reason of up to 200 characters."

// The id tells this hold from an earlier one of the same task.
pub data Hold { id: Text, reason: Reason, since: Moment }

pub type Minutes = Int where 1 <= it <= 200 * 60

// `minutes_kept` is what the task had left when a hold last stopped work on it.
pub data Task {
  id: Text,
  owner_id: Text,
  details: Details,
  hold: Hold? = none,
  minutes_kept: Minutes? = none,
}

// Writes an amount with no zeros at its end, as in "1.5 h".
pub fn hours_text(hours: Hours) -> Text {
  (whole, hundredths) = (hours.units / 100, hours.units % 100)
  if hundredths == 0 { return "{whole} h" }
  if hundredths % 10 == 0 { "{whole}.{hundredths / 10} h" } else { "{hours} h" }
}

expect hours_text(20) == "20 h" and hours_text(1.5) == "1.5 h" and hours_text(1.05) == "1.05 h"
