# Notes

## Open questions
None.

## Rules that always hold
SPEC.md's three come first:
- Rearranging or swapping never changes the position of an uninvolved manager's task, and never loses or repeats a task.
- No drag or swap moves a task that has ever been started or is on hold. Its number only changes as the list closes up, when a task above it leaves.
- A swap is refused if either task has changed position since it was proposed, even if it has moved back.

Who may see and do what:
- **The assistant** sees their whole queue. Only they start tasks, put them on hold and finish them, set their working hours, and let managers in or remove them. They can release any task that's on hold. They can't add a task or change the order.
- **A manager** sees the whole queue. They add, edit, withdraw, release and rearrange only their own tasks. They propose swaps in their own name, answer those that ask for their place, and can leave.
- **Anyone else** who is signed in and has a queue's link sees only its name and its assistant's, and can ask to join. That goes for the site's staff and admins too.

Places and swaps:
- A new task takes the last place, and rearranging moves my tasks only among the places that I already hold.
- Nobody gets my place unless I accept their swap, and then just those two tasks change places.
- A proposed swap offers the task that its manager last chose. Nobody proposes or accepts a swap whose effect has changed since they saw it, and the days shown for it are those that the list has once it's accepted.
- A swap only closes when its holder answers, its proposer takes it back or it lapses. How it closed is recorded, and it stays closed.
- The task being worked on only leaves the list when it's finished, and then goes into History, once. Any other only leaves when its manager withdraws it, leaves or is removed. The rest keep their order.

Work and finishing days:
- At most one task is being worked on, and no other is used up as time passes. A task that has ever been started can't be edited.
- A task below mine is only started while mine is on hold. A task on hold has no finishing day and takes no time in anyone's, and holding or releasing never changes a number.
- A press that finishes one task and starts the next does both or neither, and never finishes two tasks. The task that it starts is the one that the button named, as the assistant saw it.
- Each finishing day is a working day, from today on. The task being worked on comes first, and otherwise the days never go backwards down the list.
- Changing working hours or days off never changes, at that moment, the time left on any task.

What people are told:
- Each change to the tasks shows under Activity, in the name of whoever made it. That includes holds, with their reasons, and releases. What has happened is never rewritten.
- Whenever another manager's edit, drag or swap, or the release of their task, puts me back, and I wasn't a party to it, Activity says so truly. I'm never told of a delay that didn't happen.
- Nothing that I need for a decision is hidden or cut off without a plain way to read it.

The day's limit:
- No account makes more than 1,000 counted changes in a UTC day, across all queues and across restarts, and nobody else's doings use up mine.

## Other rules
Tasks:
- A task may have a day that it's needed by, which can't be set in the past. It only marks the task as late, and never moves it.
- A manager can withdraw any task of theirs but the one being worked on. That gives up its place, and it doesn't go into History. Leaving or being removed withdraws all but that one, which then can't be put on hold unless they're let in again.
- A drag is refused if the order of that manager's tasks has changed since they saw it. Starting, editing or withdrawing a task is refused if it's been edited since, and withdrawing also if its number has changed.
- "Your places" only says that a manager has no tasks waiting if they have none in the list, and that they hold one place if they have just one. Otherwise, if none of their tasks can move, or only one, it says that.

The assistant's work:
- **The current task** is the one being worked on or, if there's none, the highest that isn't on hold. Only it can be started or put on hold. Only the task being worked on can be finished, or have its time left changed. A start can't be undone, so a task that's started by mistake is put on hold, and its manager can then withdraw it.
- **Time left** is used up as working hours pass, and never by the clock being set back. A task that has run over is taken to need another quarter of an hour, until the assistant says how much is left.
- **Finishing and starting.** Finish's question has a button that also starts the nearest task below that isn't on hold, and Activity then gets the finish and the start, in that order. There's no such button if there's no such task, or while one above isn't on hold. It goes on naming the task that was next when the question opened. If that has since been edited or is no longer next, the press is refused, the question closes and the screen says why.
- **A hold** needs a reason, of up to 200 characters, which the list shows with when the hold began. Any number of tasks can be on hold. Holding a task lapses its swaps and stops any work on it. It keeps the time that it had left, whatever later happens to the hours, and goes on from there when it's started again. The card then gives the time of that start.
- **While a task is on hold,** drags and swaps pass over it, and a swap's effect lists it with no day. It can be edited if it was never started, and stays on hold. The total of hours to go and the picture of the days ahead leave it out, and the screen gives the day by which the rest are done, and none for all.
- **A release** gives the task its turn by its place, without interrupting the task being worked on. It's refused if it's for an earlier hold than the task's present one.
- **Hours.** Every working day has the same hours, and at least one. Days off are added up to a year at a time, and a queue holds 100 such stretches that aren't over yet. Each change to the hours shows under Activity. When the assistant adds or removes days off whose first day is today or earlier, while a task is being worked on, the screen says that its time left hasn't changed, and points to "Update time left".

Swaps:
- A position is the number on the screen. So when a task is finished or withdrawn, the swaps behind it lapse, and their proposers can ask again.
- A swap asks for a higher place, and a task is offered in one swap at a time. Several managers may ask for the same place.
- Ask suggests the manager's nearest task, and only they change that choice. Until a new choice's effect has come, none is shown, and a press proposes nothing, says so and keeps the reason.
- A swap's effect is given in calendar days. It lists both tasks and each one between them, in full and above Accept or Propose, so that only the page scrolls. The managers of those between have no vote.
- Everyone in a queue sees its swaps, with those that are theirs to answer first. A swap's reason is only shown while it's open. The last 20 that closed are listed, with any reply.

Being put back, and mail:
- An edit, a drag, an accepted swap or a release puts a manager back if any task of theirs has a later finishing day just after it than just before, both worked out at the same moment. That leaves out whoever made it, both parties to a swap, and the released task's manager. The change's line under Activity names each such manager, in the order of their highest places, with how many of their tasks.
- A manager gets one mail when they're asked for a place, when someone else ends their swap, when their task is put on hold, and when they're put back. The first two link to Swaps, and the others to the list. A hold's gives the task's number. One for being put back says who did it, how many tasks finish later, how many of those have become late, and the highest one's number, old day and new day.
- No such mail names a task, gives a reason, or is written to a disabled account. One person's doings send another at most 20 in an hour, and any more only show under Swaps or Activity. An accepted swap is its holder's doing.

The day's limit:
- These count: making a queue, asking to join, adding, editing, rearranging, proposing, putting a task on hold, saying how much is left, and changing working hours or days off. They count even if they leave things as they were, but not if they're refused, and only once if they're sent again after a lost reply. Past the limit they're refused and change nothing, and the screen says when it lifts and keeps what was typed. Nothing else counts or is refused by it.

The screen:
- Names, addresses, titles, notes, reasons and replies wrap, from 320 pixels wide up. Only the queue's name and your own are shortened, in the bar at the top.
