// An agronomist's first screen, where they group questions and find the topics to answer.
import icons { Icon }
import ../../share/likeness
import ../../src/board { TopicSummary }
import ../../src/inbox { Unsorted }
import ../../src/questions { ShownQuestion }
import ./board_screen { TopicName }
import ./group_dialog { GroupDialog }
import ./layout { Shell }
import ./question_parts { QuestionSummary, WaitBadge }

view InboxScreen() at "/inbox" in Shell {
  live work = await Server.inbox.get()

  <title>"Inbox"</title>
  <header>
    <hgroup>
      <h1>"Inbox"</h1>
      <p>
        "Tick the questions that one answer will serve, and put them in a topic. Each keeps its own date."
      </p>
    </hgroup>
  </header>
  <div class="two-columns">
    <section><ToGroup rows={@work.to_group}/></section>
    <section><ToAnswer topics={@work.to_answer}/></section>
  </div>
}

view ToGroup(rows: List<Unsorted>) {
  var ticked_ids = Set<Text>()
  live ticked = rows.map(row => copy row.question).filter(question => @ticked_ids.has(question.id))

  // The dialog keeps the questions that it opened with, so that none drops out of it unnoticed.
  var being_grouped: List<ShownQuestion>? = none

  // A question that has left the inbox may come back, and mustn't bring its tick with it.
  task untick_those_that_left {
    restart on rows

    @ticked_ids = Set.of(@ticked.map(question => copy question.id))
  }

  fn tick(id: Text, is_ticked: Bool) {
    if is_ticked { @ticked_ids.add(id) } else { _ = @ticked_ids.swap_remove(id) }
  }

  // The rows may never show that these left, if a colleague takes one straight out again.
  fn after_adding(added: List<ShownQuestion>) {
    for question in added { tick(question.id, false) }
    @being_grouped = none
  }

  // That includes the question itself.
  fn tick_all_like(question: ShownQuestion) {
    wanted = likeness.keywords(question.text)
    for row in rows {
      if likeness.score(wanted, likeness.keywords(row.question.text)) > 0 {
        @ticked_ids.add(row.question.id)
      }
    }
  }

  <h2>"{rows.size.with_noun("question", "questions")} to group"</h2>
  if rows.is_empty() {
    <div class="empty"><Icon name={icons.inbox}/><p>"Every question is in a topic."</p></div>
  }
  <ul class="list unsorted">
    for row in rows key row.question.id {
      <li>
        <input
          type="checkbox"
          aria-label="Select {row.question.text}"
          checked={@ticked_ids.has(row.question.id)}
          on.change={tick(row.question.id, checked)}
        />
        <UnsortedQuestion row={row} on.gather={tick_all_like(row.question)}/>
        <WaitBadge days={row.question.days_waited}/>
      </li>
    }
  </ul>
  if not @ticked.is_empty() {
    <div class="card row selection">
      <strong>"{@ticked.size} selected"</strong>
      <button class="ghost end" on.click={@ticked_ids = Set()}>"Clear"</button>
      <button class="primary" on.click={@being_grouped = @ticked}>"Put in a topic"</button>
    </div>
  }
  if @being_grouped is some(chosen) {
    <GroupDialog chosen={chosen} on.added={after_adding(chosen)} on.close={@being_grouped = none}/>
  }
}

view UnsortedQuestion(row: Unsorted, on.gather) {
  <div>
    <QuestionSummary question={row.question}/>
    if row.alike_count > 0 {
      <button class="link gather" on.click={on.gather()}>
        "Select with {row.alike_count} similar"
      </button>
    }
  </div>
}

view ToAnswer(topics: List<TopicSummary>) {
  <h2>"{topics.size.with_noun("topic", "topics")} to answer"</h2>
  if topics.is_empty() { <p class="empty">"Every topic has an answer."</p> }
  <ul class="list to-answer">
    for topic in topics {
      <li>
        <TopicName topic={topic}/>
        if topic.longest_wait is some(days) { <WaitBadge days={days}/> }
      </li>
    }
  </ul>
}
