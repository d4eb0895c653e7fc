// Where an agent types in the questions that they've brought back.
import widgets/toasts
import ../../src/questions { AskingChoices, Asking }
import ../../src/suggestions { Suggestion }
import ./add_a_village
import ./day_field { DayField }
import ./layout { Field, Shell }
import ./question_parts { NoVillages, QuestionSummary, SuggestedTopic, WithdrawButton }

view AskScreen(village: Text = "", topic: Text? = none) at "/ask" in Shell {
  live choices = await Server.questions.asking_choices(topic)
  live adding_village = add_a_village.choice(@choices.topic)

  <title>"Type in a question"</title>
  <header>
    <hgroup>
      <h1>"Type in a question"</h1>
      <p>"One at a time, as the farmer put it. The wait counts from the day that they asked."</p>
    </hgroup>
  </header>
  if @choices.villages.is_empty() {
    <NoVillages/>
  } else {
    <AskForm choices={@choices} suggested_village={village} adding_village={@adding_village}/>
  }
}

// An agent who has several villages has to choose, since a default is easy to overlook.
fn first_choice(choices: AskingChoices, suggested: Str) -> Text {
  if choices.villages is [only] { return only.id }
  if choices.villages.any(village => village.id == suggested) { suggested } else { "" }
}

// The village and the day stay after a save, since questions come back from a trip in batches.
view AskForm(choices: AskingChoices, suggested_village: Str, adding_village: add_a_village.choice) {
  var village_id = first_choice(choices, suggested_village)
  var typed = ""
  var farmer_name = ""

  // The question joins a suggestion that the agent has picked, or else what "Add a village" chose.
  var picked_topic: Suggestion? = none
  live joined_topic = @picked_topic else adding_village.topic

  fn pick(topic: Suggestion?) {
    adding_village.end()
    @picked_topic = topic
  }

  fn send(asking: Asking) {
    topic = copy @joined_topic
    await adding_village.end_by(() => {
      _ = await Server.questions.ask(Asking { ..asking, topic_id: topic?.id })
    })

    (@typed, @farmer_name, @picked_topic) = ("", "", none)
    toasts.show(what_happens_next(topic), kind: :success)
    Window.focus("question")
  }

  <div class="two-columns">
    // allow(unchecked-edit): This only adds a question, and suggests its village.
    <form id="asking" class="card" key={1} on.submit={await send(form)}>
      <div class="field-pair">
        <div>
          <label>
            "Village"
            <select name="village_id" value={edit @village_id} required>
              <option value="">"Choose a village"</option>
              for village in choices.villages {
                <option value={village.id}>"{village.name}, {village.district}"</option>
              }
            </select>
          </label>
        </div>
        <DayField label="Asked on" form_id="asking" name="asked_on"/>
      </div>
      <div>
        <label>
          "Question"
          <textarea id="question" name="text" value={edit @typed} required></textarea>
        </label>
      </div>
      <TopicChoice question={@typed} chosen={@joined_topic} on.pick={pick(value)}/>
      <Field
        label="Farmer's name (optional)"
        name="farmer"
        value={edit @farmer_name}
        autocomplete="off"
        data-never-store=""
      />
      <small class="muted">"Only this village's agents can see the name."</small>
      <footer><button class="primary">"Save the question"</button></footer>
    </form>
    if choices.villages.first_where(it => it.id == @village_id) is some(village) {
      <AlreadyTyped village_id={village.id} name={village.name}/>
    }
  </div>
}

fn what_happens_next(topic: Suggestion?) -> Str {
  joined = topic else return "Saved. It's in the agronomist's inbox."
  if joined.answer is none {
    "Saved. It's waiting for that topic's answer."
  } else {
    "Saved. The answer is on the village's list, ready to tell."
  }
}

// Offers the topics that look like what's being typed, so that a known answer needn't wait.
view TopicChoice(question: Text, chosen: Suggestion?, on.pick: Suggestion?) {
  var searched = ""
  live found = Server.suggestions.for_text(@searched)

  task search_after_a_pause {
    restart on question

    await sleep(500ms)
    @searched = question
  }

  if chosen is some(topic) {
    <div class="topic-choice">
      <small>"This question will join"</small>
      <div class="card-title">
        <SuggestedTopic topic={topic}/>
        <button type="button" class="small" on.click={on.pick(none)}>"Not this one"</button>
      </div>
    </div>
  } else if @found is some(found) and not found.is_empty() {
    <div class="topic-choice">
      <small>"Has it been asked before?"</small>
      for topic in found {
        <div class="card-title">
          <SuggestedTopic topic={topic}/>
          <button
            type="button"
            class="small"
            aria-label="Same as {topic.title}"
            on.click={on.pick(topic)}
          >
            "Same as this"
          </button>
        </div>
      }
    </div>
  }
}

view AlreadyTyped(village_id: Text, name: Str) {
  live unsorted = Server.questions.unsorted_in(village_id)

  <aside class="stack">
    <h2>"In the inbox from {name}"</h2>
    if @unsorted is some(unsorted) {
      if unsorted.is_empty() { <p class="muted">"Nothing is waiting to be grouped."</p> }
      <ul class="list">
        for question in unsorted {
          <li><QuestionSummary question={question}/><WithdrawButton question={question}/></li>
        }
      </ul>
    }
  </aside>
}
