// What a visitor can ask.
import server/backend { Now }
import ../share/terms { Statement }
import ./access
import ./state { State }

// It's none for a code that's withdrawn, that has expired or that never existed.
export query look_up(db: State, now: Now, code: Text) -> Statement? by anyone {
  claim succeeds and result == access.statement_for_visitor(db, code, now)

  access.statement_for_visitor(db, code, now)
}
