// Where an agent says what became of each question on a card.
import calls
import ../../src/questions { ShownQuestion }
import ../../src/records { Outcome, Reason }
import ./question_parts { who_asked }

pub table Choice | label: Str {
  heard          | "Heard"
  not_reached    | "Not reached"
  did_not_fit    | "Didn't fit"
}

// What has been entered, by question id.
pub data Entries { choices: Map<Text, Choice> = Map(), reasons: Map<Text, Text> = Map() }

// A question with no choice is left out, and the server asks for it.
pub fn Entries.outcomes(self, questions: [ShownQuestion]) -> Map<Text, Outcome> {
  var outcomes = Map<Text, Outcome>()
  for question in questions {
    choice = @choices.get(question.id) else continue
    outcomes[question.id] = match choice {
      :heard => :heard
      :not_reached => :not_reached
      :did_not_fit => :did_not_fit(@reason_for(question.id))
    }
  }

  outcomes
}

fn Entries.reason_for(self, id: Str) -> Reason {
  Reason.of(@reasons.get(id) else "")
    else fail calls.invalid("Give a reason, in up to 1,000 characters.", field: "reason-{id}")
}

pub view OutcomeFields(questions: List<ShownQuestion>, edit entries: Entries) {
  <div class="card-title">
    <h4>"What became of each question?"</h4>
    <button
      type="button"
      class="small"
      on.click={for question in questions { @entries.choices[question.id] = :heard }}
    >
      "All heard"
    </button>
  </div>
  for question in questions {
    <fieldset name="outcome-{question.id}" class="outcome">
      <legend dir="auto">{question.text}</legend>
      <small class="muted">{who_asked(question)}</small>
      <div class="row">
        for choice in Choice.all {
          <label>
            <input
              type="radio"
              name="outcome-{question.id}"
              value={choice.name}
              aria-label="{choice.label}: {question.text}"
              checked={@entries.choices.get(question.id) == choice}
              on.change={@entries.choices[question.id] = choice}
            />
            {choice.label}
          </label>
        }
      </div>
      if @entries.choices.get(question.id) == :did_not_fit {
        <div>
          <label>
            "Why didn't it fit?"
            <textarea
              name="reason-{question.id}"
              value={@entries.reasons.get(question.id) else ""}
              on.input={@entries.reasons[question.id] = value}
            ></textarea>
          </label>
          <small class="muted">
            "The question goes back to the inbox. Everyone with a role can read this."
          </small>
        </div>
      }
    </fieldset>
  }
}

// The same choices, to tick on paper.
pub view PrintedOutcomes() {
  <div class="print-only printed-outcomes">
    <p class="row">
      for choice in Choice.all { <span class="tick-box">{choice.label}</span> }
    </p>
    <p class="write-in">"Reason"</p>
  </div>
}
