// The pieces that several screens show for a question or its answer.
import icons { Icon }
import locale
import widgets/dialog
import ../../share/limits { behind_days, neglected_days }
import ../../src/answers { ShownAnswer }
import ../../src/questions { ShownMisfit, ShownQuestion }
import ../../src/suggestions { Suggestion }
import ./wording { in_days }

pub fn who_asked(question: ShownQuestion) -> Text {
  "{question.farmer else question.village} asked on {locale.date(question.asked_on)}"
}

pub view QuestionSummary(question: ShownQuestion, shows_topic: Bool = false) {
  <div class="question">
    <q dir="auto">{question.text}</q>
    <small title="Typed in by {question.typed_by}">
      {who_asked(question)}
      if question.follows is some(earlier) {
        ", after hearing "
        <a href="/topics/{earlier.id}">{earlier.title}</a>
      }
      if shows_topic and question.topic is some(topic) {
        " · Grouped under "
        <a href="/topics/{topic.id}">{topic.title}</a>
      }
    </small>
    for i, misfit in question.misfits key i { <MisfitLine misfit={misfit}/> }
  </div>
}

view MisfitLine(misfit: ShownMisfit) {
  <div class="misfit">
    <small>
      "Version {misfit.version} of "
      <a href="/topics/{misfit.topic.id}">{misfit.topic.title}</a>
      " didn't fit when {misfit.told_by} told it on {locale.date(misfit.told_on)}"
    </small>
    <p dir="auto">{misfit.reason}</p>
  </div>
}

pub view AnswerText(answer: ShownAnswer) {
  <figure class="answer">
    <p dir="auto">{answer.text}</p>
    <figcaption>
      "{answer.author}, {locale.date(answer.written_on)} · Version {answer.version}"
      if answer.is_correction { ", a correction" }
    </figcaption>
  </figure>
}

pub view SuggestedTopic(topic: Suggestion) {
  <div class="two-lines suggestion">
    <strong dir="auto">{topic.title}</strong>
    <small dir="auto">{topic.answer else "Not answered yet."}</small>
  </div>
}

// A wait that's still running, colored by how long it has been.
pub view WaitBadge(days: Int) {
  <span
    class="badge wait"
    class.warning={behind_days <= days < neglected_days}
    class.danger={days >= neglected_days}
  >
    if days == 0 { "Since today" } else { "Waiting {in_days(days)}" }
  </span>
}

pub view WithdrawButton(question: ShownQuestion) {
  <button
    class="ghost small no-print"
    aria-label="Withdraw {question.text}"
    on.click={
      is_sure = await dialog.confirm(
        "Withdraw this question?",
        detail: "“{question.text}” won't be answered. This is for one that was typed in by mistake.",
        accept: "Withdraw it",
        is_destructive: true,
      )
      if is_sure { await Server.questions.withdraw(question.id) }
    }
  >
    "Withdraw"
  </button>
}

pub view NoVillages() {
  <div class="empty">
    <Icon name={icons.map_pin}/>
    <p>"You have no villages yet. Ask your coordinator to assign you to one."</p>
  </div>
}
