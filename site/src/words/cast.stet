// Who the neighbors are, and what they have to say for themselves.
import ../rules/habits { Resident }

pub table name(resident: Resident) -> Str {
  :judge        => "Judge Oakum"
  :undertaker   => "Mr. Sallow"
  :headmistress => "Miss Crake"
  :dentist      => "Dr. Pym"
  :admiral      => "Admiral Buoy"
  :bishop       => "Bishop Tuck"
  :librarian    => "Mrs. Hush"
  :auditor      => "Mr. Tally"
}
