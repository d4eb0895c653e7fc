# Carrying Answers Back

This is a question board for a reforestation project in the Sahel. Farmers there aren't online, so field agents bring in their questions and carry the answers back. Each answer stays open until every village that asked has heard it, and everyone can see which villages have been left waiting.

- **A field agent** types in a village's questions. Before a visit they open or print its list, which has a *card* for each answer to tell, with the longest wait first.
- **An agronomist** groups similar questions into a *topic*, and writes one answer for it. If the advice changes, they mark the new version as a *correction*, which is carried back to every village that heard the old one.
- **A coordinator** invites people, adds villages and assigns agents to them.

After a visit, the agent records a *telling*, which gives each question on the card an *outcome*. **Heard** settles it, **Not reached** leaves it on the list, and **Didn't fit** sends it back to the agronomist's inbox with a reason. If the answer couldn't be told at all, they record an *attempt* instead. [NOTES.md](NOTES.md) has the rest of the rules.

## Try it
You need Stet. Start the server in this folder, and wait until it says that it's listening. It saves in data/, and prints its mail in the terminal instead of sending it. The two settings add the first coordinator, without whom nobody can give out roles.

    ADMIN_EMAIL=you@example.com ADMIN_PASSWORD=choose-one stet run

You can play all three people in one browser tab.

1. **Sign in as the coordinator.** Open http://127.0.0.1:8080, and sign in as you@example.com with the password choose-one. The Waits screen says "There are no villages yet."
2. **Invite two people.** Under People, press "Invite someone". Enter Awa, awa@example.com and Field agent, and press "Invite". Do the same for Fanta, fanta@example.com and Agronomist. The terminal prints a link for each of them.
3. **Add a village.** Under Villages, press "Add a village". Enter Dori, Liptako and Fulfulde, and press "Save". In Dori's row, type Awa where it says "Assign an agent", and pick her name.
4. **Ask, as Awa.** Open her link, choose a password such as choose-one, and press "Set password" and "Sign in with it". Sign in as awa@example.com, and press "Ask". Set "Asked on" to ten days ago by the date in UTC, type "How do we keep goats off the seedlings?", and press "Save the question". The page says "Saved. It's in the agronomist's inbox."
5. **Group it, as Fanta.** Open her link, and sign in as fanta@example.com in the same way. Her inbox shows the question as "Waiting 10 days". Tick it, press "Put in a topic", enter the title Fencing, and press "Start the topic". The topic opens, marked "Needs an answer".
6. **Answer it.** Type "Ring each one with thorn branches." as the answer, and press "Save the answer". The topic is now "Being carried back", and "Heard in 0 of 1 village".
7. **Tell it, as Awa.** Press the sign-out icon beside Fanta's name, and sign in as Awa. Dori has "1 answer to tell". Press Dori, and then "Mark as told", "Today", "All heard" and "Record the telling". Fencing moves to "Already told", with a wait of 10 days.
8. **See the wait.** Press "Waits". The typical wait is 10 days, with "1 heard in 90 days", and Dori is "On track". Under Board, Fencing is "Heard by all".

Press Ctrl-C to stop the server, and delete data/ to start afresh.

## What's proved
These promises are proved of the server, for every input.

- **Only a village's own agents speak for it.** Nobody else can ask for it, withdraw its questions, or record or undo a telling or an attempt there. Only an agronomist writes an answer, and only a coordinator changes villages or assigns agents.
- **A question is never lost, and never made to look newer.** It keeps its village, its words and the day it was asked, however it's grouped or moved. Until it's heard or withdrawn, it's on its village's list, either on a card or among those with no answer yet.
- **A question is heard only when its own village is told.** That takes a new telling there which marks it Heard, dated no earlier than the day that it joined the topic. So a village that's added to an answered topic is owed a telling of its own. Undoing a telling reopens just the questions that it settled.
- **A topic is "Heard by all" just when it has villages and none of them is owed its answer,** or a correction to it. A village's list has each answer that it's owed, once, with its true wait and the longest first.
- **Neglect is always flagged.** Waits has every village, and calls one neglected just when it has waited 30 days for an answer or a correction, even if its question is still in the inbox. Short of that, it's falling behind from 14 days. The two numbers themselves are only tested.
- **The board shows a farmer's name only to that village's agents.** Its replies don't even tell anyone else whether a name was noted. No other call can read a name. The proof doesn't cover how long a reply takes, or whether those other calls give away that there is one.
- **Valid work is accepted.** That goes for asking, withdrawing, grouping, moving, answering, telling, attempts and undoing. A question, an answer, a telling or an attempt is saved as it was entered, though the name of a follow-up's farmer is only tested.

The proofs stop at what the server replies. They trust Stet's store and sign-in, and take an agent's word for the days, the version and the outcomes that they enter. They say nothing of a call that panics, or runs out of time or memory. Data that another release saved is outside them too, so the server starts only if its villages and topics exist, and no question was heard before it joined its topic.

src/state.stet lists the rules that every change is proved to keep, and each is also checked on every change. The other claims are beside the code that they're about.

## What's only tested
- **The whole page is only tested,** both what it draws and what its forms send. That includes never choosing a day, a version or an outcome for someone, and dropping a chosen topic once it no longer applies.
- **So is the rest of what the server shows.** That includes the inbox, the suggestions, a village's history, which topics the board lists, the words and wait beside each question, the figures on Waits, and the wording of refusals. The lists and waits are also compared with a plain model, over generated histories.
- **So are most changes to accounts and villages.** The tests check that a newcomer sees nothing of the board, that only a coordinator sees other people's email addresses, and that a village's own agents do see its farmers' names.
- **So is what happens when things go wrong,** such as stale screens, two people acting at once, lost replies and crashes.
- **So is speed.** The server answers its main queries within two seconds with 100 villages and 4,300 questions, and with 3,000 questions in the inbox.

## Limits
- **The page needs a connection, and so does "Today",** which asks the server for the date. With no signal, type the day. The page is only in English, though questions and answers can be in any language.
- **A move can leave a telling on paper unrecorded.** "Move all to another topic" gives no warning that an agent is away with a printed list. If it comes before they type that telling in, neither topic takes it, and the village isn't owed corrections to the advice that it heard.
- **A move doesn't merge corrections.** Titles, answers, tellings, attempts and heard questions stay with the old topic. A village that heard it gets that topic's corrections and not the other's, so correct both.
- **Tellings go in by the order of their days,** for each village and topic. One that's dated before the last is refused. To enter it, or to mend an earlier one, first undo the later tellings, which may be a colleague's to undo, and then enter them all in order.
- **A correction can't be taken back,** and only a telling in each village clears it. Its card doesn't give the old advice, or say who heard it.
- **Withdrawing a question ends its wait,** so an agent can clear their own village's neglect. Waits shows no trace of it.
- **Villages can be confused.** "Bani Bangou" and "Banibangou" are both accepted, and two of one name in different districts can look the same on a topic's screen. A village can be renamed but not removed, so it stays on the board with whatever it's owed.
- **Some slips get no warning.** Backspace in a village's field for agents unassigns one at once. "Disable" takes one press, and "Enable" doesn't give the agent's villages back. A follow-up's farmer is dropped if the follow-up is blank.
- **Two searches miss what their tables show.** Villages doesn't find an agent's name, and People doesn't find "Field agent".
- **A huge inbox is slow.** With 3,000 questions it takes 6 to 10 seconds to draw, and the dialogs for grouping and moving suggest nothing for about 3 MB of them.
- **A farmer's name is private only in its own field,** and not in a question, a note or a reason. Coordinators are trusted, since one could assign a second account of their own to the village. A withdrawn question's name can stay in the server's files for a day, and stays in any earlier backup.

## Working on it
The tests and `stet run --watch` need Node 22.15 or later, one script needs Python 3, and the test of the printed list needs Chromium.

    stet run --watch      # serves the page at http://127.0.0.1:8081, and follows your edits
    stet prove            # proves the claims
    stet test --scripts   # runs the tests, and then the built server
    stet accept           # records the saved types, after they change

To read the code, start with src/records.stet, which has the data, and src/rules.stet, which says how it may change. src/thread.stet works out what a village is owed, and src/cards.stet what's on a card. src/access.stet says who may do what. The screens are in site/src/, and [AGENTS.md](AGENTS.md) says what to keep in mind when you change something.

## Stet's parts
The page uses the starter's look, data_table, dialog, toasts, menus, combobox, drafts, avatar and icons. The inbox is a list and not a data_table, since its questions run to several lines and are always in one order. A village is chosen with a plain select and not a combobox, since an agent has only a few. Undoing asks in a dialog of its own and not with `dialog.confirm`, which would close before an agent who is too late could be told why. So does a move, whose count also follows the topic while it's open. Stet has no part for charts, so those are drawn with CSS.

## Putting it online
Stet's pages are experimental. A release from before outcomes and attempts can't open data that has them, so back up before you upgrade from one.

For a hosting service, run `stet release --verify --target x86_64-linux-gnu` and then `stet deploy docker`, which adds a Dockerfile and out/backup. Ship everything in out/, and give it these settings. `stet doc DEPLOY BACKUPS` has the rest.
- HOST=0.0.0.0 serves other machines, and PORT is 8080 by default. HOSTS lists the names that people call it by, separated by commas, such as notes.example.com or a router's nas.lan or nas.fritz.box. The server refuses any other, apart from an address or a local name such as localhost.
- STET_BEHIND_PROXY=https says that a proxy in front of it handles TLS. With no proxy, as on a local network, set it to `none`. Passwords and cookies then travel unencrypted.
- DATA is the folder that it saves in, which has to be on a disk that lasts. After the first start, set DATA_THERE=1, so that it won't start empty if that disk is missing. Back it up with `out/backup --from FOLDER --to NEW_FOLDER`, and never with cp.
- ADMIN_EMAIL and ADMIN_PASSWORD add a coordinator. Use an address that's yours, since its mail can reset the password. If no coordinator can sign in, a new address adds another. Any coordinator can demote or disable the others.
- SMTP is the mail relay's HOST:PORT, and SMTP_LOGIN is user:password@HOST if it needs a login. MAIL_FROM is the sender's address, and SITE_URL is where a mail's links lead.
