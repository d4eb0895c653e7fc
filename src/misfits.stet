// The times that an answer didn't fit a question. They're kept in the tellings, so they follow the
// question wherever it goes, and end when their telling is undone.
import ./access { Member }
import ./owed
import ./state { State }

// Whether this version of the topic's answer, or a newer one, didn't fit the question.
pub fn rule_out(db: State, member: Member, question_id: Str, topic_id: Str, version: Int) -> Bool {
  claim result == owed.is_ruled_out(db, question_id, topic_id, version)

  access.misfits_of(db, member, question_id)
    .any(it => it.topic_id == topic_id and it.version >= version)
}
