# Reviews

## 8 January 2027, at edfb0c9
I found four bugs. None changes the list, a swap's outcome or a finishing day.

### Bugs, worst first
1. **The reply to a declined swap is cut off, and can't be read anywhere else.**
   - Input: Ann declines Bo's swap with "Sorry, not this week, as the board meets on Thursday. If you offer it again on Friday morning I'll accept, or ask Cy, whose survey can wait." That's 140 of the 1,000 characters allowed. Bo opens Swaps in Chromium.
   - Right: he can read it all. NOTES.md says that everyone in a queue sees its swaps, with their reasons and replies.
   - Seen: at 390 pixels wide, Lately shows "Ann replied: Sorry, not this week, as the …". At 1,440 it stops at "or ask Cy…". There's no way to expand it, and neither the mail nor Activity has the reply. The sentence that says why a swap lapsed is cut off on a phone too.
2. **On a phone, the assistant can't tell who is asking to join.**
   - Input: two accounts named Deborah Jones ask to join, as deborah.jones@northwind-traders.example and deborah.jones@northwind-traders.evil.example. The assistant opens Team at 390 pixels wide.
   - Right: each address can be read in full. Anyone can choose any name, so the address is all that the assistant has to go by, and whoever is let in sees every task.
   - Seen: the two rows look the same. Each says "Deborah Jones" and "deborah.jones@northwind-trad…", beside Let in.
3. **A restart lets more than 20 mails through in an hour.** This is minor.
   - Input: Sam holds and releases Bo's task 22 times. The server is restarted, and Sam does that again, all within a minute.
   - Right: 20 mails to Bo, which NOTES.md gives as the most that one person's doings send another in an hour.
   - Seen: 40.
4. **A long word runs off a phone's screen.** This is minor.
   - Input: at 360 pixels wide, a task whose title has a link of about 100 characters, and a manager named annabel.featherstonehaugh@accounts.example.com.
   - Right: they wrap, as they do in the list.
   - Seen: the questions for Put on hold and Withdraw hold 980 pixels or more of text in a box of 309. The screens for asking (785 pixels), History (512) and Swaps (408) scroll sideways.

### For the owner to decide
I saw each of these, and NOTES.md allows or doesn't settle it. In the first three, Sam works 9 to 5, started a 40-hour task on Monday 1 March, and has 10 hours left on Thursday at 15:00. It's expected on 5 March.
- **Removing days off that were added by mistake doesn't undo them.** Sam adds 1 to 12 March, and removes that at once. The task now has 40 hours left, and is expected on 11 March. Nothing warns Sam, and no manager is mailed. "Update time left" mends it, if Sam remembers the figure.
- **Leaving early wipes out that day's work.** Sam adds Thursday and Friday as days off. The 6 hours worked on Thursday come back, so 16 are left.
- **The order in which days off are entered changes the forecast.** Sam adds Tuesday to Thursday as an illness, and then a holiday on 22 and 23 March: 32 hours are left, and the day is 10 March. With the holiday first, 10 are left, and it's 8 March. An illness that ended yesterday can't be entered at all.
- **A place that was won with a small task can be filled with a large one.** Ann gives place 1 to Bo's task of 1 hour, and Bo then makes it 200. Ann's task goes from 12 January to 16 February. She's told, but has no say.
- **A started task whose manager has been removed can't be put on hold or withdrawn.** Unless they ask to join again, the only way on is Finish, which puts it in History as done.
- **A swap's reason is no longer shown once it closes.** Lately lists only the reply. NOTES.md can be read as promising both.

### What I tried, and found sound
I used the built server, Chromium, and scenes that I didn't commit.
- A stranger at each of a queue's queries, and with another queue's Activity cursor.
- Double clicks on Accept, Let in, Turn away and Remove, and Enter pressed twice. A drag, an edit, a withdrawal, a hold and a decline, each overtaken by someone else's change.
- Odd hours and titles, German and Arabic browsers in far time zones, old names for zones, and a task needed by the year 9999.
- 200 tasks and 199 swaps, with every text at its limit in emoji. The server lists them in 0.6 s. With short titles, Chromium takes about 12 s to show that many swaps, and 2 s for 50. A full list at an hour a week, with 100 years off, is forecast in 0.04 s.
- A kill and a restart, a mail relay that's down for hours, and data from the first version (a4031c8's parent) with a started task and an open swap.
