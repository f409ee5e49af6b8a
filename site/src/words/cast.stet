// Who the neighbors are, and what they have to say for themselves.
import ../rules/habits { Resident }

pub table name(resident: Resident) -> Str {
  :judge        => "Judge Oakum"
  :undertaker   => "Mr. Sallow"
  :headmistress => "Miss Crake"
  :dentist      => "Dr. Pym"
  :admiral      => "Admiral Buoy"
  :bishop       => "Bishop Tuck"
  :librarian    => "Mrs. Hush"
  :auditor      => "Mr. Tally"
}

// What they say to a false accusation.
pub table retort(resident: Resident) -> Str {
  :judge        => "Slander! I shall see you in court, where I shall also be the judge."
  :undertaker   => "I am not offended. I am merely estimating your height."
  :headmistress => "Wrong, and you haven’t shown your working. See me afterward."
  :dentist      => "How dare you! Rinse your mouth out. Again. Now spit."
  :admiral      => "Mutiny! I’d have you keelhauled, if this building had a keel."
  :bishop       => "I forgive you. I shall be forgiving you at some length on Sunday."
  :librarian    => "I BEG YOUR PARDON? Oh, now look what you’ve made me do."
  :auditor      => "What an imagination. Do you use it on your tax return?"
}
