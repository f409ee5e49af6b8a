// What the neighbors say on the stairs, though you haven't asked.
import ../rules/casebook { Night }
import ../rules/habits { Resident }

pub fn alibi(resident: Resident, night: Night) -> Text {
  lines = repertoire(resident)
  lines[(night - 1) % lines.size]
}

fn repertoire(resident: Resident) -> List<Text> {
  match resident {
    :judge => [
      "Tapping? That is my gavel. I adjourn myself every night at twelve.",
      "Whatever you think you heard has been struck from the record.",
      "I find myself not guilty, and there is no higher court in this building.",
      "I have sent men to prison for less than the word “shuffle.”",
    ]
    :undertaker => [
      "I have not moved quickly since I was nine, and I regretted it then.",
      "I spend my evenings with clients. Not one of them will contradict me.",
      "In my profession we take a very dim view of unexplained knocking.",
      "That is not a sequin. It is a tear that has set.",
    ]
    :headmistress => [
      "If there has been tapping, we shall all stand here until somebody owns up.",
      "At midnight I am marking. I mark very loudly when I am disappointed.",
      "The shoes were confiscated. That they are my size is a coincidence.",
      "Rhythm is for people who cannot do long division.",
    ]
    :dentist => [
      "I floss from eleven until two. It is the only way to be sure.",
      "A clicking noise? At night? That is your jaw. Come and see me.",
      "I am not afraid of the cat. I have simply counted its teeth.",
      "I only ever tap things to find out whether they hurt.",
    ]
    :admiral => [
      "Dancing? It is Morse, you impudent barnacle, and it is classified.",
      "Forty years at sea, and I never so much as looked at a hornpipe.",
      "I have the middle watch. In the bath. Ask any of the ducks.",
      "That rattle is shrapnel. It happens to keep excellent time.",
    ]
    :bishop => [
      "I am on my knees by midnight, and one cannot tap from there.",
      "Deathwatch beetle, my child. They are very fond of a waltz.",
      "Everybody knows that I can only move diagonally.",
      "I have an all-seeing witness. He is not available for questions.",
    ]
    :librarian => [
      "I have never made a noise in my life.",
      "You heard me stamping overdue books. With both feet. It’s quicker.",
      "“Tap for the Timid” is out on loan. I cannot tell you to whom.",
      "Shh. Shh-shh, shh. Shh-shh, shh. I beg your pardon.",
    ]
    :auditor => [
      "I can account for every minute of the night. Twice, if you like.",
      "I have never had fun. I would have kept the receipt.",
      "Five, six, seven, eight is a perfectly ordinary run of figures.",
      "The cane is a business expense. So is the other cane.",
    ]
  }
}
