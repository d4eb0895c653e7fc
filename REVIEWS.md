# Reviews

## 9 January 2027, after "Move all"
Two small bugs were found, both when an agent's connection drops. None was found in the saved waits, in who may do what, or in the privacy of farmers' names. The names are those of TICKET.md.

### What was tried
- **The built server:** strangers and the wrong roles, extreme days and versions, one telling sent eight times at once, a move repeated after the server was killed, and two coordinators demoting each other.
- **The page, in scenes:** moves that meet late tellings, corrections and undoings; telling a card twice; stale editors; slow and lost replies; reloads; midnight; Hausa and French text in names and searches; and 1,800 random steps. Once "Move" has been pressed, "Cancel" does nothing, and the dialog stays until the move is saved.
- **Chromium:** a phone's width, a printed list of 12 answers, and an inbox of 3,000 questions. That took 6 s to draw, or 10 s with the longest questions, though the server answered within 0.5 s.

### Bugs
**1. "Today" enters an earlier day if the page has been offline since before midnight.**
- *Input.* Awa has Dori's list open, with Fencing on it for a question of 20 January. Her connection drops at 23:50 UTC on 1 March. At 07:50 on 2 March she presses "Mark as told", "All heard" and "Today". The connection comes back, and a minute later she presses "Record the telling".
- *Right answer.* It's told on 2 March, after 41 days, or else she's asked for the day. She chose today, and by rule 9 of NOTES.md nothing is saved with a day that the agent didn't choose.
- *What it did.* "Today" entered 2027-03-01, and the history has "Mar 1, 2027" and "40 days". While offline the page said that it couldn't be brought up to date, but nothing questioned the day when she saved. "Asked on" does the same: a question asked that morning was saved as 1 March, and an asking date can't be changed.

**2. An agent is told that a colleague "has already recorded this as told", when nobody has.**
- *Input.* Awa records Fencing in Dori on 2 March, with Wind and Termites Heard, and Goats Not reached. On 6 March Bouba opens the form for Goats, presses "All heard" and "Today", and loses his connection. Fanta moves all of Fencing to Hedges, or takes Goats out. Bouba presses "Record the telling", and his connection comes back.
- *Right answer.* He's refused because the question has left the topic. A village that had no earlier telling gets "This village is no longer in that topic." For an attempt, NOTES.md says that the agent is told why.
- *What it did.* It said "awa has already recorded this as told.", and the Fencing card went. So he's led to think that Goats counts as heard, while it's unheard and has waited 45 days. "Couldn't tell it" gets the same message after the move.

### For the owner to decide
Each of these was seen, and could hurt a user, but may be what's wanted.

1. **A move during a trip leaves a real telling unrecorded.** Bouba tells Kaya the answer to Hedges on 4 March, from paper. Fanta moves Hedges to Fencing on 6 March, before he types it in. He can't record it under either topic. When Hedges is then corrected, Kaya isn't owed the correction, though it heard the old advice. Fanta gets no warning.
2. **A village that heard the old topic misses the merged topic's corrections.** Kaya has heard Hedges, so its question stays when the rest move to Fencing. A correction to Fencing doesn't reach Kaya's list. Fanta has to remember to correct both. This bears on the first open question in NOTES.md.
3. **An emptied topic is still suggested, which splits the matter again.** After the unanswered Hedges is moved to Fencing, it's off the board. But Awa types "How do we grow hedges?", and is offered Hedges alone. If she picks it, Tera waits for a new answer though Fencing has one.
4. **A reload brings back the topic that "Add a village" chose.** NOTES.md says that it's chosen for one question. After that question is saved, or after "Not this one", a reload shows "This question will join Fencing" again. "How deep is a well?" then joined Fencing, and never reached the inbox.
5. **An agent can clear their own village's neglect by withdrawing.** Awa withdraws Tera's only question, 50 days old, and Tera is "On track". The question is still listed on Tera's screen, but Waits shows no trace of it.
6. **Villages can be confused.** "Bani Bangou", "Banibangou" and "Bani-Bangou" are all accepted in one district, and none can be removed. NOTES.md says "whatever its spacing", which could be read as refusing the second. And two villages called Dori, in different districts, look the same on a topic's screen if they share a language and agents.
7. **With about 3 MB of questions, the dialogs for grouping and moving suggest nothing,** and say "the request is too large". That took 3,000 questions of nearly 1,000 characters.
