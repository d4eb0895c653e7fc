# Carrying Answers Back

A question board for a reforestation project in the Sahel. Field agents ask on behalf of villages that aren't online, and each answer stays open until every village has heard it.

- **A field agent** types in farmers' questions, picks a village for its list of answers, longest wait first, and records each as told, with what became of each question and any follow-up, or else why it couldn't be told. The list prints, for villages that have no signal. They can undo their own tellings and attempts there, and those of an agent who has left the village.
- **An agronomist** groups similar questions into a topic and writes one answer. A correction is carried back to every village that heard the old advice. If two topics are about one matter, they move one's questions to the other in one step, apart from any that have been heard.
- **A coordinator** adds villages, assigns agents and gives out roles. Agents who share a name are shown to them with their email addresses.
- **All of them** see how long each village waits from asking to hearing, and which are being neglected.

[NOTES.md](NOTES.md) has the rules. The page is in English, and needs a connection.

A telling gives each question an outcome. **Heard** settles it, **Not reached** leaves it on the list, and **Didn't fit** sends it back to the agronomist with a reason. Until it's heard, it waits from the day asked. A telling can be typed in after the trip, and a question that joined the topic after the day told can only be Not reached.

## Starting it
It's written in Stet. Its tests and `stet run --watch` need Node 22.15 or later, one script needs Python 3, and the test of the printed list needs Chromium.

    ADMIN_EMAIL=you@example.com ADMIN_PASSWORD=choose-one stet run --watch

Open http://127.0.0.1:8081 and sign in as that coordinator. Invite an agent and an agronomist under People, whose links are printed in the terminal. Then add a village and assign the agent to it. The server also starts with no settings, but then nobody can give out roles.

    stet prove            # proves the claims
    stet test --scripts   # runs the tests, and then the built server
    stet accept           # records the saved types, after they change

To read the code, start with src/records.stet, which has the data, src/rules.stet, which says how it may change, and src/thread.stet, which works out what a village is owed. src/owed.stet says that again, for the claims. src/access.stet says who may do what. The screens are in site/src/.

## What's proved
The proofs are about the server, and stop at what its queries and mutations return. They take the word of Stet's store and sign-in, and say nothing of a call that panics or runs out of time or memory. They also take an agent's word for the days, the version and the outcomes that they enter.

A *telling* records that an answer was told in a village, and an *attempt* that it couldn't be. A village is *owed* a topic's answer while it has an unheard question in that topic, or hasn't been told a correction to what it heard.

### How saved data may change
These hold for every change that the server can make, including any that's added later. No change may skip them.

- Only an agent assigned to a village asks for it, withdraws its questions, marks an answer as told there, or records an attempt there.
- Only an agent assigned to a village undoes a telling or an attempt there. They can undo a colleague's only while that colleague isn't assigned there.
- Once a telling is undone, no question counts as heard or sent back by it.
- A question keeps its village, its words and its asking date however it's grouped, and is never deleted.
- A question is withdrawn only while it's in no topic. It then loses its farmer's name, and never changes again.
- A question becomes heard only when a new telling of its topic, in its own village, marks it Heard. So a village that's added to an answered topic can't be covered by an earlier telling.
- A new telling has an outcome for each of that village's unheard questions in the topic, and no other, and each is carried out. Its version and its day are no older than those of the village's last telling of that topic.
- No question is heard, or sent back, by a telling dated before it joined its topic. It joins on the day that an agronomist puts it there, or on the day asked if it was typed straight in. An undoing that brings it back restores that day.
- If an answer didn't fit a question, an agronomist can put the question back in that topic only once there's a newer version. Only a newer version can settle it.
- Nothing is asked or told in the future, or told before it was written. No attempt is dated in the future, or before its topic was first answered. A new version of an answer has the day that it was saved, and its author's name.
- Only an agronomist writes an answer, or moves a question once it's saved, apart from Didn't fit and the undoing of that. A question that's been heard isn't moved, and an answer's earlier versions are kept.
- Only a coordinator changes villages, assigns agents or sets someone else's name.
- Each village and topic that a question or a telling names exists.

### What's accepted
- A valid question, withdrawal, grouping, taking out, move, answer, telling, attempt or undoing is accepted. Each mutation's claims say what's valid, in the terms of NOTES.md.
- A question is saved as it was typed. Grouping moves just the questions that were chosen. An answer is saved as it was written, and is a correction just when the agronomist marks a later version so.
- "Move all" is accepted just when an agronomist names two different topics, the first has an unheard question, and the other's latest version hasn't sent back any of those that would move.
- A move takes all of the topic's unheard questions, and they join the other that day. Each keeps its village, its words and its farmer, and waits from the day asked. Nothing else that's saved changes, and a refused move changes nothing. The number that it reports is only tested.
- A telling is saved as it was reported, with its outcomes and its follow-up. Saving the name of the farmer who asked the follow-up is only tested. A telling is refused unless it has a Heard or a Didn't fit, or carries a correction. A question that it doesn't mark Heard still waits from the day asked.
- Undoing a telling deletes it with its outcomes and reasons, reopens just the questions that it settled, and returns just those that it sent back and that haven't been grouped or withdrawn since.
- When a card has left the list, a colleague is picked to be named in the refusal only if they recorded a telling of that topic there with no Not reached, and each question on the card that the page sent was heard or sent back there. That it's the telling which took the card off the list, and the refusal's words and other reasons, are only tested.
- An attempt is saved as it was reported. Recording or undoing one changes nothing else that's saved, and the waits and corrections below don't depend on attempts.
- Disabling an agent, or giving them another role, takes away their villages, so their colleagues can undo their tellings. That isn't proved of a role that's changed by a new invitation, nor that such a person can't be assigned again.

### What's shown
These are proved against src/owed.stet, which says what a village is owed from the saved rows alone. So they cover finding the rows too. They say which questions are on a village's list, but the words, day and wait shown beside each question are only tested.

- **A topic is shown as heard by all just when it has villages and none is owed its answer,** corrections included. A question that was sent back has left the topic, and doesn't keep it open. That goes for its own screen and its row on the board. Its screen lists each of its villages, with that village's wait.
- **A visit lists each answer that the village is owed, once, with the longest wait first,** and no other. Each has its true wait, its saved text and the questions that are owed it, and is marked if it corrects what the village heard. Every unheard question that wasn't withdrawn is on that list, or among those that have no answer yet.
- **The Waits screen has every village, and flags one as neglected just when it has waited 30 days** for an answer or a correction, even if its question is still in the inbox. Short of that, it's falling behind just when it has waited 14. Those two numbers, which are in share/limits.stet, and the waits shown beside the flag are only tested.
- Nobody who has a role is refused an existing topic, an existing village's list, or the waits. A village's screen also needs its history, and that this loads is only tested.
- No wait begins before the village first asked about the topic, or was told of it.
- The median of a list of waits is worked out correctly, and rounded up. That the "typical wait" on the screen is the median of the right waits is only tested.

In a village's history, a telling or an attempt is offered for undoing to just those who may undo it. That the history lists them all is only tested.

### Farmers' names
- The board's queries reveal nothing about a farmer's name to anyone but that village's agents, not even whether one was noted. That's proved of their replies and refusals, and not of their timing. src/privacy.stet lists those queries, so add any new one.
- No other query, and no mutation, can read a saved name. It isn't proved that they hide whether one was noted.

A farmer's name is only private in its own field, and not if it's typed into a question, a note or a reason. Coordinators are trusted, and one could also see a name, by assigning a second account of their own to the village. A withdrawn question's name can stay in the server's files for a day, and stays in any earlier backup.

## What's checked as it runs
- Each change is also tested against `State.rules`, and is refused if it breaks one.
- Nothing is heard before it was asked, and only a question in the inbox counts as sent back. That's tested whenever a question is made or read.
- Rows that another release saved weren't covered by this one's proofs. So it starts only if their villages and topics exist, and none was heard before it joined its topic.

## What's only tested
- The page: every screen as it's drawn, and what its forms send. That includes never choosing for someone the day asked or told, which version they read out, a question's outcome, or whether their edit is a correction. It includes that an open form keeps its day, and that "Today" enters the server's day or else asks for one. It also includes dropping a topic or a tick that no longer applies, even after a reload, Back or Forward, and which field a refusal is shown at, with its days written as the page writes them. The same goes for a move's confirmation, that cancelling it changes nothing, and "Heard on" or "Not heard yet" beside a topic's questions.
- The rest of what the queries return. That includes which topics the board lists and their waits there, the inbox, a village's history and its counts of outcomes, why a question was sent back, a card's count of attempts and its latest, "Last told", the monthly figures, being out of touch, the order of villages, which agents share a name, and the suggestions of similar questions, which leave out a topic that isn't on the board.
- That each role is refused the others' calls, that a newcomer sees nothing of the board, and that nobody but a coordinator is sent someone else's email address.
- That a village's own agents do see its farmers' names.
- Changes to villages and accounts: that valid ones are accepted, that a district's names differ, and that an invited agent loses their villages if the invitation is withdrawn, or sent again with another role.
- Stale screens, two people acting at once, lost replies, crashes and restarts.
- That the visits, the topics and the board match a plain model over generated histories, including outcomes, attempts, undoings, moves of a whole topic and tellings that are typed in late.
- That a telling which was saved with no outcomes keeps what it settled.
- That the main queries answer within two seconds with 100 villages and 4,300 questions, and the inbox with 3,000 to group. So do telling and undoing a card of 1,500 questions with the longest reasons, refusing it once it has left the list, listing 2,000 attempts, and moving a topic of 3,000 questions. They took about 0.2 s at most when this was written. Their replies grow no faster than the data.

## Stet's parts
The page uses the starter's look, data_table, dialog, toasts, menus, combobox, drafts, avatar and icons. The inbox is a list and not a data_table, since its questions run to several lines and are always in one order. A village is chosen with a plain select and not a combobox, since an agent has only a few. Undoing asks in a dialog of its own and not with `dialog.confirm`, which would close before an agent who is too late could be told why. So does a move, whose count also follows the topic while it's open. Stet has no part for charts, so those are drawn with CSS.

## Putting it online
Stet's pages are experimental. A release from before outcomes and attempts can't open data that has them, so back up before you upgrade from one.

For a hosting service, run `stet release --verify --target x86_64-linux-gnu` and then `stet deploy docker`, which adds a Dockerfile and out/backup. Ship everything in out/, and give it these settings. `stet doc DEPLOY BACKUPS` has the rest.
- HOST=0.0.0.0 serves other machines, and PORT is 8080 by default. HOSTS lists the names that people call it by, separated by commas, such as notes.example.com or a router's nas.lan or nas.fritz.box. The server refuses any other, apart from an address or a local name such as localhost.
- STET_BEHIND_PROXY=https says that a proxy in front of it handles TLS. With no proxy, as on a local network, set it to `none`. Passwords and cookies then travel unencrypted.
- DATA is the folder that it saves in, which has to be on a disk that lasts. After the first start, set DATA_THERE=1, so that it won't start empty if that disk is missing. Back it up with `out/backup --from FOLDER --to NEW_FOLDER`, and never with cp.
- ADMIN_EMAIL and ADMIN_PASSWORD add a coordinator. Use an address that's yours, since its mail can reset the password. If no coordinator can sign in, a new address adds another. Any coordinator can demote or disable the others.
- SMTP is the mail relay's HOST:PORT, and SMTP_LOGIN is user:password@HOST if it needs a login. MAIL_FROM is the sender's address, and SITE_URL is where a mail's links lead.
