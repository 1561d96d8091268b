// Reading the directory.
import server/backend { User }
import ../share/entries { Entry }
import ./access
import ./state { State }

export query entry(_: User, db: State, id: Text) -> Entry { access.place(db, id).entry }
