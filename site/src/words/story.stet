// What each night is called, and how it's introduced.
import ../rules/casebook { Night, nights_in_week }

pub data Chapter { day: Text, title: Text, story: Text }

const week: List<Chapter> = [
  Chapter {
    day: "Monday",
    title: "A Noise Overhead",
    story: "Madame Zizi upstairs dances a phrase in blue, and her secret pupil repeats it in pink. Good steps print purple. Whose habits made the ink slip?",
  },
  Chapter {
    day: "Tuesday",
    title: "A Habit, or a Piano?",
    story: "Four men carried a piano up today. You can’t see it from here, but every pupil swerves away from furniture that’s at their left or right.",
  },
  Chapter {
    day: "Wednesday",
    title: "The Cat Sat on the What?",
    story: "Did the pupil shy from the cat, or from what it’s sitting on? There is a broom beside your bed. Honestly, it’s past midnight.",
  },
  Chapter {
    day: "Thursday",
    title: "It Takes Two",
    story: "A duet, and now a sofa as well. Both pupils dodge the same furniture, and one sofa can’t be in two places.",
  },
  Chapter {
    day: "Friday",
    title: "In Another’s Shoes",
    story: "Word has got about that you read soles. Tonight’s shoes are borrowed, so the pupil is somebody who doesn’t own that tread.",
  },
  Chapter {
    day: "Saturday",
    title: "Old Offenders",
    story: "Another duet, and pupil B has borrowed shoes. Being caught once has never yet stopped anybody from coming back.",
  },
  Chapter {
    day: "Sunday",
    title: "The Dress Rehearsal",
    story: "Two pupils, two pairs of borrowed shoes, and a trunk of costumes in the way. They are plainly rehearsing for something.",
  },
]

pub fn chapter(night: Night) -> Chapter {
  week.get(night - 1) else Chapter {
    day: "Encore {night - nights_in_week}",
    title: "They Promised to Stop",
    story: "They haven’t stopped. Madame Zizi has a new routine, and she has moved the furniture again.",
  }
}
