// What each night is called, and how it's introduced.
import ../rules/casebook { Night, nights_in_week }

pub data Chapter { day: Text, title: Text, story: Text, advice: Text }

const week: List<Chapter> = [
  Chapter {
    day: "Monday",
    title: "A Noise Overhead",
    story: "Madame Zizi upstairs dances a phrase in blue, and her secret pupil repeats it in pink. Good steps print purple. The room is bare, so whose habits made the ink slip?",
    advice: "Choose any footprint for a closer look. Three neighbors have ribbed soles like these, so study them on the stairs, and see who slips the same way.",
  },
  Chapter {
    day: "Tuesday",
    title: "A Habit, or a Piano?",
    story: "Four men carried a piano up today. You can’t see it from here, but every pupil swerves away from furniture that’s at their left or right.",
    advice: "Pencil in the piano where it explains some swerves and contradicts no print. A swerve that it can’t reach has to be a habit.",
  },
  Chapter {
    day: "Wednesday",
    title: "The Cat Sat on the What?",
    story: "Did the pupil shy from the cat, or from what it’s sitting on? There is a broom beside your bed. Honestly, it’s past midnight.",
    advice: "Cross off whoever you can. If two neighbors still fit, reach for the broom.",
  },
  Chapter {
    day: "Thursday",
    title: "It Takes Two",
    story: "A duet, and now a sofa as well. Both pupils dodge the same furniture, and one sofa can’t be in two places.",
    advice: "Take one pupil at a time. For each suspect, ask which swerves the furniture would have to explain.",
  },
  Chapter {
    day: "Friday",
    title: "In Another’s Shoes",
    story: "Word has got about that you read soles. Tonight’s shoes are borrowed, so the pupil is somebody who doesn’t own that tread.",
    advice: "Begin by crossing off the neighbors who own ribbed soles. Nobody can borrow a habit.",
  },
  Chapter {
    day: "Saturday",
    title: "Old Offenders",
    story: "Another duet, and pupil B has borrowed shoes. Being caught once has never yet stopped anybody from coming back.",
    advice: "A good step is a clue too. Who couldn’t have made it without slipping?",
  },
  Chapter {
    day: "Sunday",
    title: "The Dress Rehearsal",
    story: "Two pupils, two pairs of borrowed shoes, and a trunk of costumes in the way. They are plainly rehearsing for something.",
    advice: "Find room for the piano first. The sofa and the trunk can only go so far.",
  },
]

pub fn chapter(night: Night) -> Chapter {
  week.get(night - 1) else Chapter {
    day: "Encore {night - nights_in_week}",
    title: "They Promised to Stop",
    story: "They haven’t stopped. Madame Zizi has a new routine, and she has moved the furniture again.",
    advice: "Shoes first, then habits, then furniture. The broom is where you left it.",
  }
}
