// Who the neighbors are, and what they have to say for themselves.
import ../rules/habits { Resident }

pub table name(resident: Resident) -> Str {
  :judge        => "Judge Oakum"
  :undertaker   => "Mr. Sallow"
  :headmistress => "Miss Crake"
  :dentist      => "Dr. Pym"
  :admiral      => "Admiral Buoy"
  :bishop       => "Bishop Tuck"
  :librarian    => "Mrs. Hush"
  :auditor      => "Mr. Tally"
}

// What they say to a false accusation.
pub table retort(resident: Resident) -> Str {
  :judge        => "Slander! I shall see you in court, where I shall also be the judge."
  :undertaker   => "I am not offended. I am merely estimating your height."
  :headmistress => "Wrong, and you haven’t shown your working. See me afterward."
  :dentist      => "How dare you! Rinse your mouth out. Again. Now spit."
  :admiral      => "Mutiny! I’d have you keelhauled, if this building had a keel."
  :bishop       => "I forgive you. I shall be forgiving you at some length on Sunday."
  :librarian    => "I BEG YOUR PARDON? Oh, now look what you’ve made me do."
  :auditor      => "What an imagination. Do you use it on your tax return?"
}

pub table confession(resident: Resident) -> Str {
  :judge        => "Guilty. Thirty years of “all rise,” and nobody once let me join in."
  :undertaker   => "It was I. One likes to stand on a wooden surface that answers back."
  :headmistress => "Very well, I own up. I have let down the school, and I have never felt better."
  :dentist      => "All right! I wanted to make one noise that people are glad to hear."
  :admiral      => "I strike my colors. The floor keeps so still ashore that somebody has to move."
  :bishop       => "I confess. Goodness, so this is what it’s like from the other side."
  :librarian    => "Yes! It was me! It was SO LOUD! Wasn’t it marvelous?"
  :auditor      => "I wish to declare some joy that I left off last year’s return."
}

// What they call out during their solo on the landing.
pub table flourish(resident: Resident) -> Str {
  :judge        => "Disorder! Disorder in the court!"
  :undertaker   => "Look at me! I’m the life of the party!"
  :headmistress => "I am running in the corridor!"
  :dentist      => "Everybody smile! Wider! Oh, lovely molars."
  :admiral      => "All jazz hands on deck!"
  :bishop       => "Forward! Sideways! I can go any way I like!"
  :librarian    => "LOUDER, EVERYBODY!"
  :auditor      => "I’ve lost count, and I don’t care!"
}
