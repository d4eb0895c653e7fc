// Finds a topic for some questions, by their words or else by a search.
import ../../src/questions { ShownQuestion }
import ../../src/suggestions { Suggestion }
import ./question_parts { SuggestedTopic }

pub view TopicFinder(
  label: Str,
  verb: Str,
  questions: List<ShownQuestion>,
  except_id: Text? = none,
  on.choose: Suggestion,
) {
  var search = ""
  live asked = questions.map(question => copy question.text).join(" ")
  live found = Server.suggestions.for_text(
    if @search.is_blank() { @asked } else { @search },
    except_id: except_id,
  )

  <label class="existing">{label} <input type="search" value={edit @search}/></label>
  if @found is some(found) {
    if found.is_empty() { <p class="muted">"Nothing on the board looks like this."</p> }
    <ul class="list">
      for topic in found {
        <li>
          <SuggestedTopic topic={topic}/>
          <button aria-label="{verb} to {topic.title}" on.click={await on.choose(topic)}>
            {verb}
          </button>
        </li>
      }
    </ul>
  }
}
