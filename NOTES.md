# Notes

## Open questions
None.

## Rules that always hold
Who may see and do what:
- **The assistant** sees their whole queue. Only they start tasks, put them on hold and finish them, set their working hours, and let managers in or remove them. They can release any task that's on hold. They can't add a task or change the order.
- **A manager** sees the whole queue. They add, edit, withdraw, release and rearrange only their own tasks. They propose swaps, answer those that ask for their place, and can leave.
- **Anyone else** who is signed in and has a queue's link sees only its name and its assistant's, and can ask to join. That goes for the site's staff and admins too.

The list:
- A new task takes the last place.
- Rearranging moves my tasks only among the places that I already hold.
- Nobody gets my place unless I accept their swap, and then just those two tasks change places.
- Rearranging or swapping never changes the position of an uninvolved manager's task, and never loses or repeats a task.
- A task below mine is only started while mine is on hold, and holding or releasing never changes anyone's number.
- At most one task is being worked on, and no other is used up as time passes.
- No drag or swap ever moves a task that has been started or is on hold. Its number only changes as the list closes up, when a task above it leaves.
- A task that has ever been started can't be edited.
- The task being worked on only leaves the list when it's finished. Any other only leaves when its manager withdraws it, leaves or is removed. The rest keep their order.
- A finished task goes into the history, once.
- A press that finishes one task and starts the next does both or neither, and never finishes two tasks. The task that it starts is the one that the button named, as the assistant saw it.
- A swap only closes when its holder answers, its proposer takes it back or it lapses. How it closed is recorded, and it stays closed.
- A swap is refused if either task has changed position since it was proposed, even if it has moved back.
- Nobody proposes a swap in my name.
- A proposed swap offers the task that its manager last chose, with the effect that they were shown.
- Nobody accepts a swap whose effect has changed since they saw it.
- Each change to the tasks shows under Activity, in the name of whoever made it. That includes holds, with their reasons, and releases.
- Whenever another manager's edit, drag or swap, or the release of their task, puts me back, and I wasn't a party to it, Activity says so truly. I'm never told of a delay that didn't happen.
- What has happened is never rewritten.

The screen:
- Nothing that I need for a decision is hidden or cut off without a plain way to read it.

The day's limit:
- No account makes more than 1,000 counted changes in a UTC day, and nobody else's doings use up mine.

Finishing days:
- A task on hold has none, and takes no time in anyone's.
- Each is a working day, from today on. The task being worked on comes first, and otherwise they never go backwards down the list.
- The days shown for a swap are the days that the list has once it's accepted.
- Changing working hours or days off never changes, at that moment, the time left on any task. They only count from when they're added or removed, and never give time back.

## Other rules
- The assistant is in charge. They make the queue, and it can't be handed over or deleted, so its work stops if their account is disabled.
- The current task is the one being worked on or, if there's none, the highest that isn't on hold. Only it can be started or put on hold. Only the task being worked on can be finished, or have its time left changed.
- The question that Finish asks has a button that also starts the next task, at the same moment. That's the nearest one below that isn't on hold. There's no such button if there's none, or while a task above isn't on hold, as when one has been released. The plain "It's done" starts nothing. Activity gets the finish and then the start.
- That button goes on naming the task that was next when the question opened. If that has since been edited or is no longer next, the press is refused, the question closes and the screen says why.
- A start can't be undone. A task that's started by mistake, or called off, can be put on hold, and its manager can then withdraw it.
- A hold needs a reason, of up to 200 characters. The list shows it, and when the hold began. Any number of tasks can be on hold. The task's manager gets one mail, with its number and a link to the list.
- Holding a started task stops work on it. It keeps the time that it had left, or a quarter of an hour if it had run over, whatever later happens to hours or days off. It goes on from there when it's started again, and the card then gives the time of that start.
- A released task takes its turn by its place, without interrupting the task being worked on. A release is refused if it's for an earlier hold than the task's present one.
- Holding a task lapses its swaps. Drags and swaps of other tasks pass over it, and a swap's effect lists it with no day. One that was never started can be edited, and stays on hold.
- The total of hours to go and the picture of the days ahead leave out tasks on hold. While there are any, the screen gives the day by which the rest are done, and none for all.
- A position is the number on the screen. So when a task is finished or withdrawn, the swaps behind it lapse, and their proposers can ask again.
- A queue holds up to 200 tasks, and each takes from 0.25 to 200 hours.
- Finishing days assume that all the assistant's working hours, from this minute on, go to the list. They're in the assistant's time zone.
- The task being worked on is used up as working hours pass, and never by the clock being set back. One that has run over is taken to need another quarter of an hour, until the assistant says how much is left.
- A task may have a day that it's needed by, which can't be set in the past. It only marks the task as late, and never moves it. A task on hold is late once that day has passed.
- A drag is refused if the order of that manager's tasks has changed since they saw it. Starting, editing or withdrawing a task is refused if it's been edited since, and withdrawing also if its number has changed.
- A manager can withdraw any task of theirs but the one being worked on. That gives up its place, and it doesn't go into History. Leaving or being removed withdraws all but that one, which then can't be put on hold unless they're let in again.
- "Your places" only says that a manager has no tasks waiting if they have none in the list, and that they hold one place if they have just one. Otherwise, if none of their tasks can move, or only one, it says that.
- A swap asks for a higher place, and a task is offered in one swap at a time. Several managers may ask for the same place. Ask suggests the manager's nearest task, and only they change that choice. Until a new choice's effect has come, none is shown, and a press proposes nothing, says so and keeps the reason.
- A place that was won by a swap is its winner's like any other. They may edit its task, or drag another into it.
- An edit, a drag, an accepted swap or a release puts a manager back if any task of theirs has a later finishing day just after it than just before, both worked out at the same moment. That leaves out whoever made it, both parties to a swap, and the released task's manager. The assistant's other changes put nobody back.
- Such a change's line under Activity names each manager who was put back, in the order of their highest places, and how many of their tasks. Each gets one mail, which links to the list. It says who did it, how many tasks finish later, how many of those weren't late and now are, and the highest one's number, old day and new day.
- A swap's effect lists both tasks and each one between them, in full and above Accept or Propose, so that only the page scrolls.
- A swap's effect is given in calendar days. It can move the days of the tasks between the two, whose managers see that but have no vote.
- Everyone in a queue sees its swaps. A swap's reason is only shown while it's open. The last 20 that closed are listed, with any reply.
- A new queue works Monday to Friday, 9 to 5. Every working day has the same hours, and at least one. Days off are added up to a year at a time, and a queue holds 100 such stretches that aren't over yet. Each change to the hours shows under Activity.
- When the assistant adds or removes days off whose first day is today or earlier, while a task is being worked on, the screen says that its time left hasn't changed, and points to "Update time left".
- Names, addresses, titles, notes, reasons and replies wrap, from 320 pixels wide up. Only the queue's name and your own are shortened, in the bar at the top.
- History is kept for good. It lists the last 500 finished tasks, and all of the activity.
- A holder is mailed when they're asked for a place, and a proposer when someone else ends their swap. No mail about a swap, a hold or being put back names a task, gives a reason, or is written to a disabled account. One person's doings send another at most 20 of them in an hour, and any more only show under Swaps or Activity. An accepted swap is its holder's doing.
- These count toward the day's limit, across all queues: making a queue, asking to join, adding, editing, rearranging, proposing, putting a task on hold, saying how much is left, and changing working hours or days off. Nothing else counts or is refused by it.
- Past the limit those are refused, and change nothing. The screen says that the limit is reached and when it lifts, and keeps what was typed.
- A refused request doesn't count, and one that's sent again after a lost reply counts once. One that leaves things as they were, such as saving an unchanged task, does count. A restart keeps the count.
