// How the screens put things into words.
import ../../src/roles { Role }
import ../../src/topics { Stage }
import ../../src/villages { Agent }

pub table role_title(role: Role) -> Str {
  :newcomer    => "Newcomer"
  :agent       => "Field agent"
  :agronomist  => "Agronomist"
  :coordinator => "Coordinator"
}

pub table stage_title(stage: Stage) -> Str {
  :needs_answer  => "Needs an answer"
  :being_carried => "Being carried back"
  :heard_by_all  => "Heard by all"
  :unused        => "No questions"
}

pub fn in_days(count: Int) -> Text { count.with_noun("day", "days") }

pub fn agent_names(agents: [Agent]) -> Text {
  if agents.is_empty() { "No agent" } else { agents.map(agent => copy agent.name).join(", ") }
}
