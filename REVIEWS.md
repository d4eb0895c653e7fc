# Reviews

## 9 January 2027, after "Move all"
Two small bugs were found, both when an agent's connection drops. None was found in the saved waits, in who may do what, or in the privacy of farmers' names. The names are those of TICKET.md.

### What was tried
- **The built server:** strangers and the wrong roles, extreme days and versions, one telling sent eight times at once, a move repeated after the server was killed, and two coordinators demoting each other.
- **The page, in scenes:** moves that meet late tellings, corrections and undoings; telling a card twice; stale editors; slow and lost replies; reloads; midnight; Hausa and French text in names and searches; and 1,800 random steps. Once "Move" has been pressed, "Cancel" does nothing, and the dialog stays until the move is saved.
- **Chromium:** a phone's width, a printed list of 12 answers, and an inbox of 3,000 questions. That took 6 s to draw, or 10 s with the longest questions, though the server answered within 0.5 s.

### Bugs
**1. "Today" enters an earlier day if the page has been offline since before midnight.**
- *Input.* Awa has Dori's list open, with Fencing on it for a question of 20 January. Her connection drops at 23:50 UTC on 1 March. At 07:50 on 2 March she presses "Mark as told", "All heard" and "Today". The connection comes back, and a minute later she presses "Record the telling".
- *Right answer.* It's told on 2 March, after 41 days, or else she's asked for the day. She chose today, and by rule 9 of NOTES.md nothing is saved with a day that the agent didn't choose.
- *What it did.* "Today" entered 2027-03-01, and the history has "Mar 1, 2027" and "40 days". While offline the page said that it couldn't be brought up to date, but nothing questioned the day when she saved. "Asked on" does the same: a question asked that morning was saved as 1 March, and an asking date can't be changed.

**2. An agent is told that a colleague "has already recorded this as told", when nobody has.**
- *Input.* Awa records Fencing in Dori on 2 March, with Wind and Termites Heard, and Goats Not reached. On 6 March Bouba opens the form for Goats, presses "All heard" and "Today", and loses his connection. Fanta moves all of Fencing to Hedges, or takes Goats out. Bouba presses "Record the telling", and his connection comes back.
- *Right answer.* He's refused because the question has left the topic. A village that had no earlier telling gets "This village is no longer in that topic." For an attempt, NOTES.md says that the agent is told why.
- *What it did.* It said "awa has already recorded this as told.", and the Fencing card went. So he's led to think that Goats counts as heard, while it's unheard and has waited 45 days. "Couldn't tell it" gets the same message after the move.

### For the owner to decide
Each of these was seen, and could hurt a user, but may be what's wanted.

1. **A move during a trip leaves a real telling unrecorded.** Bouba tells Kaya the answer to Hedges on 4 March, from paper. Fanta moves Hedges to Fencing on 6 March, before he types it in. He can't record it under either topic. When Hedges is then corrected, Kaya isn't owed the correction, though it heard the old advice. Fanta gets no warning.
2. **A village that heard the old topic misses the merged topic's corrections.** Kaya has heard Hedges, so its question stays when the rest move to Fencing. A correction to Fencing doesn't reach Kaya's list. Fanta has to remember to correct both. This bears on the first open question in NOTES.md.
3. **An emptied topic is still suggested, which splits the matter again.** After the unanswered Hedges is moved to Fencing, it's off the board. But Awa types "How do we grow hedges?", and is offered Hedges alone. If she picks it, Tera waits for a new answer though Fencing has one.
4. **A reload brings back the topic that "Add a village" chose.** NOTES.md says that it's chosen for one question. After that question is saved, or after "Not this one", a reload shows "This question will join Fencing" again. "How deep is a well?" then joined Fencing, and never reached the inbox.
5. **An agent can clear their own village's neglect by withdrawing.** Awa withdraws Tera's only question, 50 days old, and Tera is "On track". The question is still listed on Tera's screen, but Waits shows no trace of it.
6. **Villages can be confused.** "Bani Bangou", "Banibangou" and "Bani-Bangou" are all accepted in one district, and none can be removed. NOTES.md says "whatever its spacing", which could be read as refusing the second. And two villages called Dori, in different districts, look the same on a topic's screen if they share a language and agents.
7. **With about 3 MB of questions, the dialogs for grouping and moving suggest nothing,** and say "the request is too large". That took 3,000 questions of nearly 1,000 characters.

## 9 January 2027, a second look
One small bug was found. This looked where the review above didn't, and the program hasn't changed since, so its findings still stand.

### What was tried
- **The built server:** upgrading data from the first release and then undoing its tellings, going back to that release, a journal cut short, a missing disk, and an ADMIN_EMAIL that belongs to an agent. Backups weren't tried, since `stet deploy docker` doesn't run on the machine that was used.
- **Accounts, in scenes:** invitations that are repeated, expired or for a taken address; being unassigned, disabled or given another role with a form half filled; a session that expires; and someone else signing in on that page. A withdrawn farmer's name had left the server's files after 25 hours.
- **The page, in scenes:** several cards open at once, tellings undone or typed in out of order, an answer's draft after a reload or a lost reply, a full disk, the board's search and odd addresses for it, and other languages and time zones.
- **Chromium:** long names and Arabic at a width of 340 pixels, and printing from dark mode.

### Bugs
**1. Saving one card changes the day in another card's form that's already filled in.**
- *Input.* On 6 March, Dori's list has Fencing, Sowing (asked on 24 February) and Wells. Awa records Fencing as told on 2 March. She presses "Mark as told" on Sowing, sees 2 March there, which is right, and presses "All heard". Before saving that, she presses "Couldn't tell it" on Wells, and records an attempt on 5 March. She goes back to Sowing and presses "Record the telling".
- *Right answer.* Sowing is told on 2 March, after 6 days, or else she's asked for the day. That's the day its form showed when she filled it in, and by rule 9 of NOTES.md no telling is saved with a day that the agent didn't choose. A save's day may start the next entry, but this one was already made.
- *What it did.* Sowing's "Told on" changed to 5 March with no notice, and it was saved as told on 5 March, after 9 days. It did the same in Chromium. The day stays put if she types 2 March over the 2 March that's shown.

### For the owner to decide
Each of these was seen, and could hurt a user, but may be what's wanted.

1. **A correction's card doesn't say who heard the old advice.** Dori heard Fencing for Goats, Termites and Wind, and it's then corrected. The card, on screen or on paper, shows none of those questions, so it can't name their farmers, and it doesn't give the old advice. If a new question, Sheep, has joined, the card lists Sheep alone, though telling it also settles the correction.
2. **Whoever types in first can shut out a colleague's earlier telling.** Awa tells Dori's Goats on 2 March. Bouba visits on 4 March, marks Goats Not reached, and types his in first. Hers is refused: "The village was last told this on Mar 4, 2027". She has to enter a false day, or get him to undo his and enter it again.
3. **Undoing an earlier telling can't simply be put right, and the confirmation doesn't say so.** Dori heard version 1 on 2 March and a correction on 6 March. Awa undoes the first, as she must to mend its note. Its three questions reopen, and Dori has waited 45 days. Entering 2 March again is refused with either version, so she'd have to undo the correction's telling too, which a colleague may have recorded.
4. **Backspace unassigns agents, with no confirmation.** On Villages, the coordinator types one letter in Dori's field for agents, and presses Backspace four times. Both of Dori's agents are unassigned, and that's saved at once. "Disable" on People is also one press, and "Enable" doesn't give the agent's villages back.
5. **A correction that's marked by mistake can't be taken back.** Fanta ticks "Yes, it's a correction" and saves, with the words unchanged. Dori is owed it, and is falling behind 20 days later, though she has saved a rewording since. Only a recorded telling in each village clears it.
6. **Two searches miss what their tables show.** On Villages, "bouba" gives "No results", though he's listed in two rows. On People, so does "Field agent", though "agronomist" works.
7. **A follow-up's farmer is dropped without a word if the question is blank.** Awa fills in "Who asked it?" and forgets the follow-up itself. The telling is saved and the card goes, so nothing reminds her of that farmer's question.
