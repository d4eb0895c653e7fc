// The choice that "Add a village" makes on a topic's screen: the next question joins that topic.
//
// The button only leads to /ask?topic=ID, and that address stays in the tab's history for good. So
// the choice is given an id, which goes in the address's fragment and in the tab's storage, and it
// holds just while the two match. A reload or Back then keeps it. Forgetting the id ends it, at
// every place in the history.
import calls { CallError }
import page
import router
import ../../src/suggestions { Suggestion }

// `in_address` is the topic that the address names.
pub helper choice(in_address: Suggestion?) {
  // It isn't in the query, since the page puts unsaved words back by the path and query.
  live id_in_address = router.fragment()

  // This copies the stored id, which a live value can't read, and stands in if storing it fails.
  var holding_id: Text? = none

  // The topic that was chosen, for as long as the choice holds.
  pub live topic = if @holding_id == @id_in_address { in_address } else { none }

  // This asks the router and not `in_address`. On going to "Ask" the screen stays, and that's still
  // the earlier address's topic until the new one has loaded.
  task begin_or_resume {
    restart on router.url

    if router.query("topic") is not none and @id_in_address == "" {
      id = stored_id() else page.uuid()  // Earlier choices that still hold will end with this one.
      store(id)
      @holding_id = id
      router.replace(router.with_current_query("/ask#{id}"))
    } else if stored_id() == @id_in_address {
      @holding_id = @id_in_address
    }
  }

  pub fn end() {
    store(none)
    @holding_id = none
  }

  // The page may be reloaded before it hears that a question was saved. So the stored id goes
  // first, and comes back only if the question certainly wasn't.
  pub fn end_by(save: fn() fails CallError) {
    id = stored_id()
    store(none)
    await save() catch e {
      if e.kind is not :uncertain and stored_id() is none { store(id) }
      fail e
    }

    @holding_id = none
  }
}

// Renaming this would end the choice in a tab that's reloaded after a release.
const storage_key = "link-stamp"

fn stored_id() -> Text? { Storage.get(:session, storage_key) }

// If the browser won't store it, a reload drops the topic, and the agent can choose it again.
fn store(id: Str?) { _ = Storage.set(:session, storage_key, id) }
