// A topic: its answer, and each village that has asked for it.
import icons { Icon }
import locale
import ../../src/account
import ../../src/answers { ShownAnswer }
import ../../src/grouping
import ../../src/history { ShownTelling }
import ../../src/questions { ShownQuestion }
import ../../src/topics { ShownTopic, Stage, Standing }
import ./answer_editor { AnswerEditor }
import ./layout { Shell }
import ./move_dialog { MoveDialog }
import ./question_parts { AnswerText, QuestionSummary, WaitBadge }
import ./wording { agent_names, in_days, stage_title }

view TopicScreen(id: Text) at "/topics/{id}" in Shell {
  live topic = await Server.topics.get(id)
  live me = await Server.account.me()
  live may_advise = @me.allowed.has(:advise)
  live heard_count = @topic.standings.count(it => it.days_waiting is none)
  var is_moving = false

  <title>{@topic.wording.title}</title>
  <header>
    <hgroup>
      <h1 dir="auto">{@topic.wording.title}</h1>
      <p class="row tight">
        <StageBadge stage={@topic.stage}/>
        <span>
          "Heard in {@heard_count} of {@topic.standings.size.with_noun("village", "villages")}"
        </span>
      </p>
    </hgroup>
    if @me.allowed.has(:carry) {
      <a class="button" href="/ask?topic={id}"><Icon name={icons.plus}/>"Add a village"</a>
    }
    if @may_advise and @topic.standings.any(it => not it.questions.is_empty()) {
      <button on.click={@is_moving = true}>
        <Icon name={icons.merge}/>"Move all to another topic"
      </button>
    }
  </header>
  <div class="two-columns">
    <section class="stack"><AnswerPanel topic={@topic} may_advise={@may_advise}/></section>
    <section>
      <h2>"Who asked"</h2>
      if @topic.standings.is_empty() { <p class="empty">"No village is in this topic now."</p> }
      <ul class="standings">
        for standing in @topic.standings key standing.village.id {
          <StandingRow standing={standing} topic_id={id} may_advise={@may_advise}/>
        }
      </ul>
    </section>
  </div>
  if @is_moving {
    <MoveDialog topic={@topic} on.close={@is_moving = false}/>
  }
}

pub view StageBadge(stage: Stage) {
  <span
    class="badge stage"
    class.warning={stage is :needs_answer}
    class.success={stage is :heard_by_all}
  >
    {stage_title(stage)}
  </span>
}

view AnswerPanel(topic: ShownTopic, may_advise: Bool) {
  var is_editing = may_advise and topic.answers.is_empty()

  <h2>"The answer"</h2>
  if @is_editing {
    <AnswerEditor topic={topic} on.close={@is_editing = false}/>
  } else {
    if topic.answers.last() is some(latest) {
      <AnswerText answer={latest}/>
    } else {
      <p class="empty">"An agronomist hasn't answered this yet."</p>
    }
    if may_advise {
      <div class="row">
        <button on.click={@is_editing = true}>
          <Icon name={icons.pencil}/>
          if topic.answers.is_empty() { "Write the answer" } else { "Edit the answer" }
        </button>
      </div>
    }
  }
  if topic.answers.size > 1 { <EarlierVersions answers={topic.answers.reversed()[1..]}/> }
}

view EarlierVersions(answers: [ShownAnswer]) {
  <details>
    <summary>"Earlier versions"</summary>
    <div class="stack">
      for answer in answers { <AnswerText answer={answer}/> }
    </div>
  </details>
}

view StandingRow(standing: Standing, topic_id: Text, may_advise: Bool) {
  live village = standing.village

  <li class="stack tight standing" class.heard={standing.days_waiting is none}>
    <div class="card-title">
      <h3 class="two-lines">
        <a href="/visits/{@village.id}">{@village.details.name}</a>
        <small>"{@village.details.language} · {agent_names(@village.agents)}"</small>
      </h3>
      if standing.days_waiting is some(days) {
        <WaitBadge days={days}/>
      } else {
        <span class="badge success wait">"Heard"</span>
      }
    </div>
    for question in standing.questions {
      <QuestionRow question={question} topic_id={topic_id} may_advise={may_advise}/>
    }
    for question in standing.sent_back {
      <div class="card-title sent-back">
        <QuestionSummary question={question} shows_topic={true}/>
        <span class="badge warning">"Sent back"</span>
      </div>
    }
    for telling in standing.tellings { <TellingLine telling={telling}/> }
    if standing.needs_correction { <p class="warning">"Hasn't heard the correction yet."</p> }
  </li>
}

view QuestionRow(question: ShownQuestion, topic_id: Text, may_advise: Bool) {
  <div class="card-title">
    <QuestionSummary question={question}/>
    <span class="row-end">
      if question.heard_on is some(day) {
        <span class="badge success hearing">"Heard on {locale.date(day)}"</span>
      } else {
        <span class="badge hearing">"Not heard yet"</span>
        if may_advise {
          <button
            class="ghost small"
            aria-label="Take out {question.text}"
            title="Send this question back to the inbox"
            on.click={await Server.grouping.take_out(question.id, topic_id)}
          >
            "Take out"
          </button>
        }
      }
    </span>
  </div>
}

view TellingLine(telling: ShownTelling) {
  <p class="told two-lines">
    "{telling.told_by} told version {telling.version} on {locale.date(telling.told_on)}"
    if telling.days_waited is some(days) { ", after {in_days(days)}" }
    if telling.note is some(note) { <small>{note}</small> }
  </p>
}
