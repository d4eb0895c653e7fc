// How the screens put things into words.
import ../../src/roles { Role }

pub table role_title(role: Role) -> Str {
  :newcomer    => "Newcomer"
  :agent       => "Field agent"
  :agronomist  => "Agronomist"
  :coordinator => "Coordinator"
}
