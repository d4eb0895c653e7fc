// The list that an agent takes to a village. Anyone on the project can read it.
import icons { Icon }
import locale
import time { Date }
import widgets/toasts
import ../../src/history
import ../../src/questions { ShownQuestion }
import ../../src/visits { Visit }
import ./attempts_table { AttemptsTable }
import ./layout { Shell }
import ./question_parts { QuestionSummary, WaitBadge, WithdrawButton }
import ./tellings_table { TellingsTable }
import ./visit_card { VisitCard }
import ./wording { agent_names }

view VisitScreen(id: Text) at "/visits/{id}" in Shell {
  live visit = await Server.visits.plan(id)
  live told = await Server.history.of_village(id)
  live tried = await Server.history.attempts_at(id)

  // Entries are often typed in after the trip, so each starts from the day of the one before.
  var last_saved_day: Date? = none

  // By now, `@visit` is the list as the telling left it.
  fn after_telling(topic_id: Text, day: Date) {
    @last_saved_day = day
    left = @visit.deliveries.first_where(it => it.topic_id == topic_id) else return
    if left.questions.is_empty() { return }
    owed = left.questions.size.with_noun("question is", "questions are")
    toasts.show(
      "{owed} still owed a telling, so “{left.title}” stays on the list.",
      kind: :warning,
      duration: 10s,
    )
  }

  <title>"{@visit.village.details.name}"</title>
  <VisitHeader visit={@visit}/>
  <section>
    <h2>"{@visit.deliveries.size.with_noun("answer", "answers")} to tell"</h2>
    if @visit.deliveries.is_empty() {
      <p class="empty">"There's no answer waiting to be carried here."</p>
    }
    <ol class="deliveries">
      for card in @visit.deliveries {
        <VisitCard
          card={card}
          may_tell={@visit.may_tell}
          last_saved_day={@last_saved_day}
          on.told={after_telling(card.topic_id, value)}
          on.tried={@last_saved_day = value}
        />
      }
    </ol>
  </section>
  if not @visit.unanswered.is_empty() {
    <section>
      <h2>"Still waiting for an answer"</h2>
      <ul class="list unanswered">
        for question in @visit.unanswered {
          <UnansweredRow question={question} may_withdraw={@visit.may_tell}/>
        }
      </ul>
    </section>
  }
  <section class="no-print">
    <h2>"Already told"</h2>
    <TellingsTable rows={@told}/>
  </section>
  <AttemptsTable rows={@tried}/>
  if not @visit.withdrawn.is_empty() {
    <details class="no-print withdrawn">
      <summary>
        {@visit.withdrawn.size.with_noun("withdrawn question", "withdrawn questions")}
      </summary>
      <div class="stack tight">
        for question in @visit.withdrawn { <QuestionSummary question={question}/> }
      </div>
    </details>
  }
}

view VisitHeader(visit: Visit) {
  live details = visit.village.details

  <header>
    <hgroup>
      <h1>{@details.name}</h1>
      <p>"{@details.district} · {@details.language} · {agent_names(visit.village.agents)}"</p>
      <p class="print-only">"As of {locale.date(visit.today, :long)}"</p>
    </hgroup>
    <div class="row tight no-print">
      <button on.click={Window.print()}><Icon name={icons.printer}/>"Print"</button>
      if visit.may_tell {
        <a class="button" href="/ask?village={visit.village.id}">
          <Icon name={icons.plus}/>
          "New question"
        </a>
      }
    </div>
  </header>
}

view UnansweredRow(question: ShownQuestion, may_withdraw: Bool) {
  <li>
    <QuestionSummary question={question} shows_topic={true}/>
    <span class="row-end">
      <WaitBadge days={question.days_waited}/>
      if may_withdraw and question.topic is none { <WithdrawButton question={question}/> }
    </span>
  </li>
}
