// Where an agent types in the questions that they've brought back.
import time { Date }
import widgets/toasts
import ../../src/questions { AskingChoices, Asking }
import ./layout { Field, Shell }
import ./question_parts { NoVillages, QuestionSummary, WithdrawButton }

view AskScreen(village: Text = "") at "/ask" in Shell {
  live choices = await Server.questions.asking_choices()

  <title>"Type in a question"</title>
  <header>
    <hgroup>
      <h1>"Type in a question"</h1>
      <p>"One at a time, as the farmer put it. The wait counts from the day that they asked."</p>
    </hgroup>
  </header>
  if @choices.villages.is_empty() {
    <NoVillages/>
  } else {
    <AskForm choices={@choices} suggested_village={village}/>
  }
}

// An agent who has several villages has to choose, since a default is easy to overlook.
fn first_choice(choices: AskingChoices, suggested: Str) -> Text {
  if choices.villages is [only] { return only.id }
  if choices.villages.any(village => village.id == suggested) { suggested } else { "" }
}

// The village and the day stay after a save, since questions come back from a trip in batches.
view AskForm(choices: AskingChoices, suggested_village: Str) {
  var village_id = first_choice(choices, suggested_village)
  var day: Date? = choices.today
  var typed = ""
  var farmer_name = ""

  fn send(asking: Asking) {
    _ = await Server.questions.ask(asking)
    (@typed, @farmer_name) = ("", "")
    toasts.show("The question is saved.", kind: :success)
    Window.focus("question")
  }

  <div class="columns">
    <form class="card wide" key={1} on.submit={await send(form)}>
      <div class="field-pair">
        <div>
          <label>
            "Village"
            <select name="village_id" value={edit @village_id} required>
              <option value="">"Choose a village"</option>
              for village in choices.villages { <option value={village.id}>{village.name}</option> }
            </select>
          </label>
        </div>
        <Field label="Asked on" name="asked_on" type="date" value={edit @day} required/>
      </div>
      <div>
        <label>
          "Question"
          <textarea id="question" name="text" value={edit @typed} required></textarea>
        </label>
      </div>
      <Field
        label="Farmer's name (optional)"
        name="farmer"
        value={edit @farmer_name}
        autocomplete="off"
        data-never-store=""
      />
      <small class="muted">"Only this village's agents can see the name."</small>
      <footer><button class="primary">"Save the question"</button></footer>
    </form>
    if choices.villages.first_where(it => it.id == @village_id) is some(village) {
      <AlreadyTyped village_id={village.id} name={village.name}/>
    }
  </div>
}

view AlreadyTyped(village_id: Text, name: Str) {
  live unsorted = Server.questions.unsorted_in(village_id)

  <aside class="stack">
    <h2>"In the inbox from {name}"</h2>
    if @unsorted is some(unsorted) {
      if unsorted.is_empty() { <p class="muted">"Nothing is waiting to be grouped."</p> }
      <ul class="list">
        for question in unsorted {
          <li><QuestionSummary question={question}/><WithdrawButton question={question}/></li>
        }
      </ul>
    }
  </aside>
}
