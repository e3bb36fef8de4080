// Who may see what. Records are private rows, which can only be read through this file.
import server/backend { Staff }
import server/private_rows { Private }
import ./state { Candidate }

// Only an officer's call has a `Staff`, and officers may read every record.
pub fn open_for_office(_officer: Staff, stored: Private<Candidate>) -> Candidate {
  stored.read(private_rows.read_as(stored.owner)) else panic("an owner can read their row")
}
