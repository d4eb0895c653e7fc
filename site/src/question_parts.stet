// The pieces that several screens show for a question.
import icons { Icon }
import locale
import widgets/dialog
import ../../src/questions { ShownQuestion }

pub view QuestionSummary(question: ShownQuestion) {
  <div class="question">
    <q dir="auto">{question.text}</q>
    <small>
      "{question.farmer else question.village} asked on {locale.date(question.asked_on)}"
    </small>
  </div>
}

pub view WithdrawButton(question: ShownQuestion) {
  <button
    class="ghost small no-print"
    aria-label="Withdraw {question.text}"
    on.click={
      is_sure = await dialog.confirm(
        "Withdraw this question?",
        detail: "“{question.text}” won't be answered. This is for one that was typed in by mistake.",
        accept: "Withdraw it",
        is_destructive: true,
      )
      if is_sure { await Server.questions.withdraw(question.id) }
    }
  >
    "Withdraw"
  </button>
}

pub view NoVillages() {
  <div class="empty">
    <Icon name={icons.map_pin}/>
    <p>"You have no villages yet. Ask your coordinator to assign you to one."</p>
  </div>
}
