# Reviews

## 8 January 2027, at edfb0c9
I found four bugs. None changes the list, a swap's outcome or a finishing day.

### Bugs, worst first
1. **The reply to a declined swap is cut off, and can't be read anywhere else.**
   - Input: Ann declines Bo's swap with "Sorry, not this week, as the board meets on Thursday. If you offer it again on Friday morning I'll accept, or ask Cy, whose survey can wait." That's 140 of the 1,000 characters allowed. Bo opens Swaps in Chromium.
   - Right: he can read it all. NOTES.md says that everyone in a queue sees its swaps, with their reasons and replies.
   - Seen: at 390 pixels wide, Lately shows "Ann replied: Sorry, not this week, as the …". At 1,440 it stops at "or ask Cy…". There's no way to expand it, and neither the mail nor Activity has the reply. The sentence that says why a swap lapsed is cut off on a phone too.
2. **On a phone, the assistant can't tell who is asking to join.**
   - Input: two accounts named Deborah Jones ask to join, as deborah.jones@northwind-traders.example and deborah.jones@northwind-traders.evil.example. The assistant opens Team at 390 pixels wide.
   - Right: each address can be read in full. Anyone can choose any name, so the address is all that the assistant has to go by, and whoever is let in sees every task.
   - Seen: the two rows look the same. Each says "Deborah Jones" and "deborah.jones@northwind-trad…", beside Let in.
3. **A restart lets more than 20 mails through in an hour.** This is minor.
   - Input: Sam holds and releases Bo's task 22 times. The server is restarted, and Sam does that again, all within a minute.
   - Right: 20 mails to Bo, which NOTES.md gives as the most that one person's doings send another in an hour.
   - Seen: 40.
4. **A long word runs off a phone's screen.** This is minor.
   - Input: at 360 pixels wide, a task whose title has a link of about 100 characters, and a manager named annabel.featherstonehaugh@accounts.example.com.
   - Right: they wrap, as they do in the list.
   - Seen: the questions for Put on hold and Withdraw hold 980 pixels or more of text in a box of 309. The screens for asking (785 pixels), History (512) and Swaps (408) scroll sideways.

### For the owner to decide
I saw each of these, and NOTES.md allows or doesn't settle it. In the first three, Sam works 9 to 5, started a 40-hour task on Monday 1 March, and has 10 hours left on Thursday at 15:00. It's expected on 5 March.
- **Removing days off that were added by mistake doesn't undo them.** Sam adds 1 to 12 March, and removes that at once. The task now has 40 hours left, and is expected on 11 March. Nothing warns Sam, and no manager is mailed. "Update time left" mends it, if Sam remembers the figure.
- **Leaving early wipes out that day's work.** Sam adds Thursday and Friday as days off. The 6 hours worked on Thursday come back, so 16 are left.
- **The order in which days off are entered changes the forecast.** Sam adds Tuesday to Thursday as an illness, and then a holiday on 22 and 23 March: 32 hours are left, and the day is 10 March. With the holiday first, 10 are left, and it's 8 March. An illness that ended yesterday can't be entered at all.
- **A place that was won with a small task can be filled with a large one.** Ann gives place 1 to Bo's task of 1 hour, and Bo then makes it 200. Ann's task goes from 12 January to 16 February. She's told, but has no say.
- **A started task whose manager has been removed can't be put on hold or withdrawn.** Unless they ask to join again, the only way on is Finish, which puts it in History as done.
- **A swap's reason is no longer shown once it closes.** Lately lists only the reply. NOTES.md can be read as promising both.

### What I tried, and found sound
I used the built server, Chromium, and scenes that I didn't commit.
- A stranger at each of a queue's queries, and with another queue's Activity cursor.
- Double clicks on Accept, Let in, Turn away and Remove, and Enter pressed twice. A drag, an edit, a withdrawal, a hold and a decline, each overtaken by someone else's change.
- Odd hours and titles, German and Arabic browsers in far time zones, old names for zones, and a task needed by the year 9999.
- 200 tasks and 199 swaps, with every text at its limit in emoji. The server lists them in 0.6 s. With short titles, Chromium takes about 12 s to show that many swaps, and 2 s for 50. A full list at an hour a week, with 100 years off, is forecast in 0.04 s.
- A kill and a restart, a mail relay that's down for hours, and data from the first version (a4031c8's parent) with a started task and an open swap.

## 8 January 2027, a second review, at 65919b5
I looked where the first review didn't, and found four more bugs. The code hasn't changed since, so its four are still open. I saw no wrong finishing day, and no task lost or moved against the rules.

### Bugs, worst first
1. **On a phone, a swap's effect hides the holder's own task, and then says that every other task keeps its day.**
   - Input: on Friday 8 January at about 16:00, the list is Ann's Board report (4 hours, needed by 12 January), four of other managers' tasks (8 each), and Bo's Venue (4). Bo offers place 6 for place 1. Ann opens Swaps in Chromium, at 390 pixels wide.
   - Right: before she accepts, she sees that Board report goes from 11 to 15 January and becomes late. SPEC.md has the app show how a swap would change everyone's days.
   - Seen: the table stops neatly after five rows, which say "4 days sooner" and four times "Same day". Right below are "Every other task keeps its place and its finishing day." and Accept swap. Board report and "Becomes late" aren't shown. She can reach them by scrolling inside the table, but only a thin scroll bar suggests that. A tile above does say "1 task later", but not which, by how much, or that it's late. It's the same from 360 to 430 pixels. The holder's task is always the last row.
2. **On a slow line, Ask proposes a task other than the one that was chosen.**
   - Input: the list is Ann's Report, Bo's Flights, Cy's Survey, Ann's Minutes and Bo's Venue. Each request takes a second. Bo presses Ask at place 1, changes "Your task to move up" from Flights to Venue, and presses Propose swap 0.8 s later.
   - Right: Venue is offered, or the press waits or is refused. NOTES.md says that only the manager changes that choice.
   - Seen: the box jumps back to Flights until the new preview comes, and the press goes through with no message. Activity says "Bo asked to swap “Flights” (2) with “Report” (1)". Bo can take it back, if he notices before Ann accepts.
3. **Mail that's within the hourly limit is lost after the relay hangs.** This is minor, since it takes hours of a hung relay.
   - Input: in a scene, the relay accepts connections and never answers (`:stall`). Sam holds and releases Ann's task every 5 minutes, 48 times. The relay then recovers, and 6 hours pass.
   - Right: 48 mails. NOTES.md gives one for each hold, and 12 an hour is under the limit of 20. All 48 do arrive if the relay was refusing or dropping connections instead.
   - Seen: 43. With 100 holds at 15 an hour, 60 arrive.
4. **A Hebrew or Arabic name or title scrambles the figures beside it.** This is minor.
   - Input: a manager named שרה כהן has a task of 12 hours. Someone asks for place 3, whose task is called تقرير.
   - Right: the name and then "12 h", as for anyone else, and under Activity the title and then "(3)".
   - Seen, from left to right: the list has "12 ·", the name, and then a lone "h", and so does a swap's effect. Activity draws the "(3)" inside the title's quotation marks. A title that ends in U+202E reverses the rest of its line, so that ", of 21 h" reads "h 12 fo ,".

### For the owner to decide
I saw each of these, and NOTES.md allows or doesn't settle it.
- **Start can start a task that the assistant hasn't read.** Sam is about to start Report, and Ann drags Minutes into its place. A press a second after the card changes starts Minutes, which can't be undone. One within half a second is stopped, and so is one after a mere edit of Report.
- **The assistant can make a task late, and nobody is mailed.** Sam changes the time left from 2 hours to 80. Bo's task, needed by 12 January, goes from 11 to 25 January.
- **Nothing shows that an account is disabled.** With Sam's disabled, managers still add tasks, and see "Working on" and finishing days. With Bo's, Cy can ask him for a swap that he can't answer, and Team lists him as usual.
- **Removing a manager leaves no word of their tasks.** They get no mail, and Activity only says "Sam removed Bo", though two tasks went with him.
- **History's search misses older tasks, and doesn't say so.** With 510 finished, the table says "1–25 of 500", and a search for the first gives "No results".
- **A working day can't reach midnight.** Both 16:00 to 00:00 and 22:00 to 06:00 get "A working day has to end at least an hour after it starts."

### What I tried, and found sound
I used the built server, Chromium with a mouse and with touch, a mail relay of my own, and scenes that I didn't commit.
- A drag during which a task is started, added, withdrawn or swapped. An edit whose row moves, a hold's reason whose task changes, and a form that's open through a minute's outage.
- Double presses on both of Finish's answers, and on removing days off. Half-typed and impossible dates, misspelled zones, markup in a title, and adding a task at 320 to 1,024 pixels wide.
- Back after being removed or signing out, an account that's disabled with its page open, joining while invited, inviting a member, and addresses with accents.
- One mailbox that's full or refused among good ones. Accepting one of 199 swaps with every text at its limit, which takes 0.02 s.
- A full disk and a power cut around Accept, a second server on the same data, and a data file cut short, which the server reports. The clock set back as the hours change, and a task that runs across the change to summer time.

I couldn't try README.md's backup or Dockerfile, since this toolchain lacks the tool that `stet deploy docker` needs.
