// "Add a village" chooses a topic for one question, but its address stays in the tab's history for
// good. So the address is given the tab's stamp, and counts only while the tab still has that.
import calls { CallError }
import page

const storage_key = "link-stamp"

pub fn stamp() -> Text? { Storage.get(:session, storage_key) }

// Returns the stamp for a link that has just been followed.
pub fn begin() -> Text {
  current = stamp() else page.uuid()
  store(current)
  current
}

pub fn end_all() { store(none) }

// The page may be reloaded before it hears that a question was saved. So the links end first, and
// come back only if it certainly wasn't.
pub fn end_all_by(save: fn() fails CallError) {
  ended = stamp()
  end_all()
  await save() catch e {
    if e.kind is not :uncertain and stamp() is none { store(ended) }
    fail e
  }
}

// If the browser won't store it, a reload drops the topic, and the agent can choose it again.
fn store(value: Str?) { _ = Storage.set(:session, storage_key, value) }
