// A candidate's own results.
import server/backend { User }
import ./access
import ./history { Transcript }
import ./state { State }

// `transcript` is none until an officer has put `address` on a record.
pub data MyResults { address: Text, transcript: Transcript? }

export query mine(user: User, db: State) -> MyResults {
  MyResults {
    address: db.addresses.get(user.id) else "",
    transcript: access.own_record(db, user).map(candidate => history.transcript(db, candidate)),
  }
}
