# Notes
README.md explains the terms and lists the limits, so those aren't repeated here.

## Rules that always hold

### Who may see and do what
| Person | Sees | Does |
|-|-|-|
| Newcomer | Only their own account | Waits for a coordinator to give them a role |
| Field agent | The board, and farmers' names in their own villages | Types in questions and records tellings and attempts, in their own villages only |
| Agronomist | The board | Groups questions, and writes and corrects answers |
| Coordinator | The board, and everyone's email address | Adds villages, assigns agents, and gives roles |

The board is every village, question, answer, telling, attempt, reason and wait. Only a coordinator sees other people's email addresses.

### Questions
1. Only an agent assigned to a village can ask for it, and only in their own name.
2. A question keeps its village, its words and the day it was asked, however it's grouped, so joining a topic never changes the day that a wait counts from. Until it's heard or withdrawn, it waits from the day asked, whatever outcomes and attempts are recorded or undone. It's never deleted.
3. An agent may put a question in a topic as they type it in, so that a known answer can be told on the same visit. It joins only a topic that they chose for that question. Once it's saved, only an agronomist moves it into or out of a topic, apart from Didn't fit and the undoing of that. Nobody moves one that has been heard.
4. A question can only be withdrawn by one of its village's agents, while it's in no topic. It then stays withdrawn.
5. Only a village's own agents see which farmer asked.

### Answers and tellings
6. Only an agronomist writes an answer. Each version is dated the day that it's saved, and earlier ones are kept as they were.
7. Only an agent assigned to a village can mark an answer as told there, or undo a telling there. While the agent who recorded a telling is assigned to its village, only they can undo it. While they aren't, any agent who is can. What counts is who is assigned at the moment of undoing. All of this holds for attempts too.
8. A question is heard only when its village's agent marks it Heard in a new telling there, and never by a version that didn't fit it, or an older one. So a village that's added to an answered topic is owed a telling of its own, even if it has heard that answer before. Nobody is told that a question was told when it wasn't.
9. Nothing is asked or told in the future, and nothing is heard before it was asked or answered. No question counts as heard on a day before it joined its topic. No question, telling or attempt is saved with a day that the agent didn't choose.
10. A topic stays open until every village in it has heard the answer, and any correction. The agronomist marks a new version as a correction, and every village that heard an earlier one is then owed another telling.
11. A visit lists the longest wait first, counted from the day that the village asked.

### Villages
12. Only a coordinator changes villages or assigns agents.

## Other rules

### Days and waits
- **A day** is a day in UTC, which is within three hours of the clock anywhere in the Sahel, and waits are whole days. A question can be dated up to a year back. An attempt can't be dated in the future, or before its topic was first answered.
- **A form's day** starts blank, or with the day of the last save on that screen. Coming to the screen afresh, or to another village's list, starts blank again, and a day that was left unsaved is only quoted in a notice, even after a reload. Once a form is open, only the agent changes its day, even at midnight. With no day, it's refused at that field.
- **"Today"** enters the day on which it's pressed, by the server's clock, and saves nothing. It clears the field while it asks the server, and a day that's typed meanwhile stays. If there's no answer, or midnight may have come in between, the field stays blank and asks for the day.
- **A village is out of touch** if nothing was asked or told there for 60 days. This and the other numbers of days are in share/limits.stet.
- **The typical wait** is the median over the questions heard in the last 90 days. A correction, or a question that was sent back, counts toward neglect and not toward this.
- **A correction's wait** counts from the day that it was written, or from the day that the village first asked about the topic or was told of it, if that's later. A question that has left the topic isn't counted for that.

### Questions and topics
- **A question joins a topic** on the day that an agronomist last put it there, by grouping or by a move. It joins on the day asked if an agent typed it straight in, or if it was saved before the app kept that day. It can rejoin a topic that didn't fit it only once that has a newer version than the one that didn't, wherever it has been meanwhile.
- **"Add a village"** chooses its topic for one question. The choice ends once the tab saves a question, or the agent presses "Not this one" or picks a suggestion. Until then a reload keeps it, unless the browser can't store anything or the page hasn't yet heard whether a save worked. Going to "Ask" leaves the choice behind for Back to return to, and keeps what was typed and any suggestion that was picked.
- **At most four topics are suggested** for a question or a search, and one whose whole title was typed comes first. A topic with neither a question nor an answer is neither on the board nor suggested, though a question for which it was already chosen still joins it.
- **A tick in the inbox** goes when its question leaves, and the other ticks stay. The page has to have seen it go, so a tick stays if someone moves its question in and out while the page is hidden or offline.
- **"Move all to another topic"** is offered on a topic that has a question, and takes those that are unheard when the agronomist confirms. She finds the other topic as when grouping, and it needn't have an answer. She then sees its screen, and is told how many moved. They keep their farmers. One that the first topic has sent back doesn't move, and an undoing still returns it there. The whole move is refused if there's none to move, if both topics are the same, or if one question can't rejoin the other topic, and that question is named.
- **A move's confirmation** names both topics, and says if the other had no answer when it was chosen. It counts the questions that will move and those that will stay, and follows changes to the topic. Cancelling it changes nothing.
- **A topic's screen** shows "Heard on" with the day, or else "Not heard yet", beside each question. It goes on showing one that it sent back, as "Sent back", though that doesn't keep the topic open.
- **A question that was sent back** is grouped or withdrawn like any other. It's shown with the topic, version, agent, day told and reason, for each time that it didn't fit.
- **A withdrawn question** stays listed under its village, but the farmer's name is erased.
- **An agronomist says whether an edit is a correction,** and is asked again if a colleague saves another version first.

### Tellings and attempts
- **A telling needs an outcome for each question on its card.** None is chosen at first, or put back after a reload, and "All heard" fills them in and saves nothing. The printed list has boxes for them, and room for a reason. A question that joined after the day told can only be Not reached, and anything else is refused at that question, naming the day that it joined.
- **A telling needs one Heard or Didn't fit, or has to carry a correction.** If every question joined after the day told, it's refused at its date, naming the earliest day of joining. Once it's saved, the village counts as told that version, and is owed later corrections.
- **An agent says which version they read out,** since a printed list may be older than the answer. If there are several, none is chosen for them. It can't be older than one that the village has heard.
- **A follow-up** is a new question from the same village, dated the day of the telling.
- **Didn't fit and an attempt each need a reason,** which isn't blank, and has up to 1,000 characters. The form says that everyone with a role can read it.
- **A card counts its attempts** that are dated after the day of the topic's last telling there, or all of them if there's been none. It gives the day, agent and reason of the latest, which on a tie is the one recorded last. An attempt changes no flag, "Last told" or owed correction.
- **A refusal** saves nothing, keeps what was entered, and writes its days as the rest of the page does.
- **A card that has left the list** takes no telling or attempt. If any of its questions was moved or taken out, the refusal quotes or counts those that haven't been heard, or else says that they've been heard in another topic. Otherwise it names a colleague, but only if their telling took the card off the list.
- **A village's history** lists its tellings and attempts, and offers "Undo" to just those who may. It counts each telling's outcomes, and one that was saved before there were outcomes counts what it settled as Heard.
- **Undoing a telling** deletes its note, outcomes and reasons, and leaves its follow-up. Its questions reopen, even if there was a later telling. One that it sent back returns to the topic with its earlier day of joining, unless it has been grouped or withdrawn since, even if it's in the inbox again. The confirmation says so, and for someone else's telling names who recorded it.

### Villages and people
- **Two names are the same** whatever their capitals, accents or spacing. Two villages in one district can't share a name. Field agents can, and the coordinator's Villages screen then shows each one's email address, both in the list for assigning and once they're assigned. A disabled agent counts as a namesake. Typing part of an address finds any agent in that list.
- **An agent who is disabled or given another role** loses their villages.
