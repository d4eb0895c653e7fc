# Notes

## Open questions
None.

## Rules that always hold
A *topic* is a group of similar questions with one answer. A *telling* records that an agent told that answer in one village, with an *outcome* for each question: Heard, Not reached or Didn't fit. An *attempt* records that they couldn't tell it.

### Who may see and do what
| Person | Sees | Does |
|-|-|-|
| Newcomer | Only their own account | Waits for a coordinator to give them a role |
| Field agent | The board, and farmers' names in their own villages | Types in questions and records tellings and attempts, in their own villages only |
| Agronomist | The board | Groups questions, and writes and corrects answers |
| Coordinator | The board, and everyone's email address | Adds villages, assigns agents, and gives roles |

The board is every village, question, answer, telling, attempt, reason and wait. Only a coordinator sees other people's email addresses.

Coordinators are trusted. One could see farmers' names by assigning a second account of their own to a village.

### Questions
1. Only an agent assigned to a village can ask for it, and only in their own name.
2. A question keeps its village, its words and the day it was asked, however it's grouped, so joining a topic never changes the day that a wait counts from. Until it's heard or withdrawn, it waits from the day asked, whatever outcomes and attempts are recorded or undone. It's never deleted.
3. An agent may put a question in a topic as they type it in, so that a known answer can be told on the same visit. It joins only a topic that they chose for that question. Once it's saved, only an agronomist moves it into or out of a topic, apart from Didn't fit and the undoing of that. Nobody moves one that has been heard.
4. A question can only be withdrawn by one of its village's agents, while it's in no topic. It then stays withdrawn.
5. Only a village's own agents see which farmer asked.

### Answers and tellings
6. Only an agronomist writes an answer. Each version is dated the day that it's saved, and earlier ones are kept as they were.
7. Only an agent assigned to a village can mark an answer as told there, or undo a telling there. While the agent who recorded a telling is assigned to its village, only they can undo it. While they aren't, any agent who is can. What counts is who is assigned at the moment of undoing. All of this holds for attempts too.
8. A question is heard only when its village's agent marks it Heard in a new telling there, and never by a version that didn't fit it, or an older one. So a village that's added to an answered topic is owed a telling of its own, even if it has heard that answer before. Nobody is told that a question was told when it wasn't.
9. Nothing is asked or told in the future, and nothing is heard before it was asked or answered. No question counts as heard on a day before it joined its topic. No question, telling or attempt is saved with a day that the agent didn't choose.
10. A topic stays open until every village in it has heard the answer, and any correction. The agronomist marks a new version as a correction, and every village that heard an earlier one is then owed another telling.
11. A visit lists the longest wait first, counted from the day that the village asked.

### Villages
12. Only a coordinator changes villages or assigns agents.

## Other rules
- A day is a day in UTC, which is within three hours of the clock anywhere in the Sahel. Waits are whole days.
- A village is neglected once it has waited 30 days for anything. It's falling behind from 14 days, and out of touch if nothing was asked or told there for 60. The numbers are in share/limits.stet.
- A question can be dated up to a year back, since agents type them in after a trip.
- "Asked on", "Told on" and an attempt's "Tried on" start blank, and each has a "Today" button that fills it in and saves nothing. With no day, nothing is saved, the page says so at that field, and what was typed stays.
- "Today" enters the UTC day on which it's pressed, by the server's clock. It clears the field while it asks the server, and a day that's typed meanwhile stays. If there's no answer, or midnight may have come between the press and the answer, the field stays blank and asks for the day to be typed. A day that's been entered doesn't move at midnight.
- After a save, its day stays for the next entry on that screen, even if it's today. So a telling's or an attempt's form opens with the day of the last save there, or blank if there's been none. Once it's open, only the agent changes its day, and a blank one stays blank. Coming to the screen afresh, or to another village's list, starts blank again. A day that was left unsaved isn't put back either, even after a reload, but is quoted in a notice.
- "Add a village" chooses its topic for one question. Going to "Ask" drops that topic, and keeps what has been typed, and any topic that the agent picked from the suggestions.
- That choice ends once the tab saves a question, or the agent presses "Not this one" or picks a suggestion. Until then a reload keeps it, and Back returns to it. Afterwards only pressing "Add a village" again chooses it. A reload also ends it if it comes before the page has heard whether the question was saved, or if the browser can't store anything.
- A question that has left the inbox comes back unticked, and the other ticks stay. The page has to have seen it go, so a tick stays if someone moves its question in and out while the page is hidden or offline.
- A question that an agronomist puts in a topic, new or old, joins on that day. If it's taken out and put back, the latest day counts.
- "Move all to another topic" is offered to an agronomist on a topic that has a question. She finds the other topic as when grouping. It needn't have an answer, and can't be the topic itself. The confirmation names both, counts the questions that will move, and says if the other had no answer when she chose it. Its count follows changes to the topic.
- A move takes each unheard question that's in the topic when she confirms, and is refused if there's none. They join the other topic that day, and keep their farmers. She then sees its screen, and is told how many moved. A move that's refused or cancelled changes nothing.
- Questions that have been heard stay behind, and the confirmation gives both numbers. If the other topic's latest answer didn't fit one that would move, the whole move is refused, naming that question.
- Titles, answers, tellings and attempts don't move, so a village that was told the first topic is still owed its corrections. Nor does a question that it sent back, which an undoing still returns to it.
- A topic's screen shows "Heard on" with the day, or else "Not heard yet", beside each question that's in it. One that it sent back shows "Sent back" instead.
- A question that an agent types straight into a topic joins on the day asked. So does one that was saved in a topic before the app kept the day of joining.
- A telling needs an outcome for each question on its card. None is chosen at first, and "All heard" fills them in and saves nothing. The printed list has boxes for them, and room for a reason. Outcomes that were left unsaved aren't put back, even after a reload.
- Heard settles a question, and Not reached leaves it on the village's list. Didn't fit needs a reason, and sends it back to the inbox, where it counts toward neglect and not toward the typical wait.
- A question that joined the topic after the day told can only be Not reached. Anything else is refused at that question, naming the day that it joined.
- A telling needs one Heard or Didn't fit, or has to carry a correction. If every question joined after the day told, it's refused at its date, naming the earliest day of joining. Once it's saved, the village counts as told that version, and is owed later corrections.
- A refusal saves nothing, keeps what was entered, and writes its days as the rest of the page does.
- A question that was sent back is shown with the topic, version, agent, day told and reason, for each time that it didn't fit. The topic that it left goes on showing it, wherever it is now.
- It's grouped or withdrawn like any other, but rejoins a topic that didn't fit only once that has a newer version than the one that didn't, wherever it has been meanwhile.
- A topic whose answer fitted nobody is "Heard by all", once each village has been told and no question is left in it.
- A telling that was saved before there were outcomes keeps what it settled, and counts those questions as Heard.
- A follow-up is a new question from the same village, dated the day of the telling. It stays if the telling is undone.
- Undoing a telling deletes its note, outcomes and reasons, and reopens its questions with their whole wait, even if there was a later telling. A question that it sent back returns to the topic with its earlier day of joining. One that has been grouped or withdrawn since stays where it is, even if that's the inbox again. The confirmation says so.
- "Undo" is offered to just those who may. For someone else's telling, the confirmation names who recorded it, and says that their note is deleted.
- An attempt has a day and a reason. The day can't be in the future, or before the topic was first answered. None is recorded once the answer has left the village's list, and the agent is told why. An attempt changes no wait, flag, "Last told" or owed correction.
- If a card has left the list when its telling or attempt arrives, nothing is saved. If any of its questions was moved or taken out, the refusal names no colleague. It quotes or counts those that haven't been heard, or else says that they've been heard in another topic. It names a colleague only if their telling took the card off the list.
- A card shows how many attempts are dated after the topic's last telling there, or all of them if there's been none, so one on the day of that telling isn't counted. It gives the day, agent and reason of the latest, which on a tie is the one recorded last.
- A village's history lists its attempts, and gives each telling's count of each outcome.
- A reason isn't blank, and has up to 1,000 characters. Everyone with a role can read it, and the form says so.
- An agent says which version they read out, since a printed list may be older than the answer. If there are several, none is chosen for them. It can't be older than one that the village has heard, nor dated before the last telling there.
- An agronomist says whether an edit is a correction, and is asked again if a colleague saves another version first.
- A correction's wait counts from the day that it was written, or from the day that the village first asked about the topic or was told of it, if that's later. A question that has left the topic isn't counted for that. The wait counts toward neglect, but not toward the typical wait, which is the median over the questions heard in the last 90 days.
- At most four topics are suggested for a question or a search. One whose whole title was typed comes first.
- A topic with neither a question nor an answer isn't on the board, and isn't suggested or found when asking, grouping or moving, so it uses none of the four places. An emptied topic that has an answer is still offered. A question for which either was already chosen still joins it.
- A withdrawn question stays listed under its village, but the farmer's name is erased.
- An agent who is disabled or given another role loses their villages.
- Where two field agents have the same name, whatever its capitals, accents or spacing, the coordinator's Villages screen shows each one's email address beside it, both in the list for assigning and once they're assigned. A disabled agent counts as a namesake. Other agents are shown by name alone. Typing part of an address finds any agent in that list.
- Two villages in one district can't have the same name, whatever its capitals, accents or spacing.
- A village can be renamed but not removed, so one that leaves the project stays on the board with whatever it's owed.
- The page is only in English. Questions and answers can be typed in any language.
