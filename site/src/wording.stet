// How the screens put things into words.
import ../../src/roles { Role }
import ../../src/villages { Agent }

pub table role_title(role: Role) -> Str {
  :newcomer    => "Newcomer"
  :agent       => "Field agent"
  :agronomist  => "Agronomist"
  :coordinator => "Coordinator"
}

pub fn in_days(count: Int) -> Text { count.with_noun("day", "days") }

pub fn agent_names(agents: [Agent]) -> Text {
  if agents.is_empty() { "No agent" } else { agents.map(agent => copy agent.name).join(", ") }
}
