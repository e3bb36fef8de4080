// What a visitor can ask.
import server/backend { Now }
import ../share/code_list { Answers, Codes }
import ../share/terms { Statement }
import ./access
import ./state { State }

// It's none for a code that's withdrawn, that has expired or that never existed.
export query look_up(db: State, now: Now, code: Text) -> Statement? by anyone {
  claim succeeds and result == access.statement_for_visitor(db, code, now)

  access.statement_for_visitor(db, code, now)
}

// Answers each code as `look_up` would, all at one moment.
export query look_up_all(db: State, now: Now, codes: Codes) -> Answers by anyone {
  claim succeeds and result.at == now and result.statements.size == codes.size
  claim succeeds and every i in 0..codes.size {
    result.statements[i] == access.statement_for_visitor(db, codes[i], now)
  }

  Answers { at: now, statements: codes.map(code => access.statement_for_visitor(db, code, now)) }
}
