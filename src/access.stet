// Who may do what. Everyone who is signed in works for the company, and may read the directory. An
// export that's only for editors takes `Staff`, and every other test of the user is here.
import server/backend { User }
import ./roles { Role }

pub fn is_editor(user: User) -> Bool { user.role >= Role.editor.rank() }
