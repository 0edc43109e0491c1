// The nine evenings of the courtship, each laid out by hand to teach one thing.
import ./building { hang, neighbor, shutters }
import ./courtyard { Courtyard }
import ./note { Note }
import ./routine { Swing, second }
import ./rumor { Rumor }

// The afterword is told when both notes arrive unseen. `rumor_turns` are the times to press,
// release and press again that plant the rumor.
pub data Chapter {
  title: Text,
  hint: Text,
  afterword: Text,
  rumor: Rumor,
  rumor_turns: List<Duration>,
  courtyard: Courtyard,
}

pub const chapters: List<Chapter> = [
  sock,
  ransom,
  figs,
  dance,
  shoes,
  mother,
  confession,
  question,
  answer,
]

const sock = Chapter {
  title: "The Sock",
  hint: "Get both love notes across unread. Haul while her shutters are shut, and stop behind the sheet.",
  afterword: "The sock spends the night on Mira's windowsill. Teo goes about with one cold foot, beaming.",
  rumor: Rumor {
    words: ["stolen", "sock"],
    secrets: ["confess"],
    outcome: "Signora Bruna sits up all night with a broom, guarding her stockings from the Sock Thief.",
  },
  rumor_turns: [3s, 6.5s, 8.5s, 9.7s, 14.5s],
  courtyard: Courtyard {
    neighbors: [neighbor(:bruna, :upstairs, 600, (270, 930), shutters(6s, open_for: 2.2s))],
    sheets: [hang(:long_sheet, 600, 170)],
    upper_note: Note("I have stolen / your sock. / Want it back?"),
    lower_note: Note("I confess. I / dropped my sock / on purpose."),
  },
}

pub const ransom = Chapter {
  title: "The Ransom",
  hint: "Two neighbors take turns. The dial by each window shows when it will open.",
  afterword: "Mira sings a little louder. Teo is seen borrowing a ladder.",
  rumor: Rumor {
    words: ["singing", "figs"],
    secrets: ["ransom"],
    outcome: "The baker holds a fig to his ear, hears a faint tenor, and doubles the price of his tarts.",
  },
  rumor_turns: [0.8s, 2.7s, 7.9s],
  courtyard: Courtyard {
    neighbors: [
      neighbor(:bruna, :upstairs, 450, (245, 680), shutters(6s)),
      neighbor(:baker, :upstairs, 750, (520, 955), shutters(6s, opens_at: 1s)),
    ],
    sheets: [hang(:long_sheet, 450, 120), hang(:long_sheet, 750, 120)],
    upper_note: Note("Then I shall / hold it for / ransom. Figs!"),
    lower_note: Note("Your singing / has murdered / all my sleep."),
  },
}

const figs = Chapter {
  title: "The Figs",
  hint: "A small towel near a window casts a wide shadow. Shade is as safe as cloth.",
  afterword: "She saves him the last fig, and then eats it, and then feels dreadful.",
  rumor: Rumor {
    words: ["bishop's", "nine", "regrets"],
    secrets: ["robbed"],
    outcome: "Father Anselmo writes to say that all nine are forgiven. The bishop wires back: WHO TOLD YOU.",
  },
  rumor_turns: [9.7s, 13.2s, 14.6s, 16.6s, 19.1s],
  courtyard: Courtyard {
    neighbors: [neighbor(:anselmo, :downstairs, 600, (260, 940), shutters(6s, open_for: 2.6s))],
    sheets: [hang(:low_towel, 600, 84)],
    upper_note: Note("Those figs were / sinful. Send / nine more."),
    lower_note: Note("I robbed the / bishop's tree. / No regrets."),
  },
}

const dance = Chapter {
  title: "The Dance",
  hint: "Little Nino peeks often, but never for long. Hop from sheet to sheet.",
  afterword: "At midnight there are two shadows behind the chapel, and one keeps saying sorry.",
  rumor: Rumor {
    words: ["midnight", "goat", "dance"],
    secrets: ["chapel"],
    outcome: "Little Nino sells forty tickets. The goat, who was not consulted, eats thirty-nine.",
  },
  rumor_turns: [3.8s, 4.6s, 5.4s, 6.1s, 7s],
  courtyard: Courtyard {
    neighbors: [
      neighbor(:nino, :upstairs, 600, (260, 940), shutters(3s, open_for: 1.3s)),
      neighbor(:baker, :downstairs, 900, (800, 960), shutters(4s, opens_at: 0.5s)),
    ],
    sheets: [
      hang(:short_sheet, 425, 116), hang(:long_sheet, 600, 110), hang(:long_sheet, 775, 116),
    ],
    upper_note: Note("Meet me behind / the chapel / at midnight."),
    lower_note: Note("Be warned. I / dance like a / drunken goat."),
  },
}

const shoes = Chapter {
  title: "The Ruined Shoes",
  hint: "The Colonel sweeps his spyglass to and fro. Hide, and let it pass over you.",
  afterword: "The shoes go on the mantelpiece. The scarf is not returned.",
  rumor: Rumor {
    words: ["buried", "shoes"],
    secrets: ["scarf"],
    outcome: "The Colonel digs up the whole courtyard. He finds no shoes, and puts in potatoes to save face.",
  },
  rumor_turns: [1.9s, 2.3s, 2.7s],
  courtyard: Courtyard {
    neighbors: [
      neighbor(:colonel, :upstairs, 600, (260, 420), shutters(12s, open_for: 9s), sweep: Swing {
        distance: 520,
      }),
    ],
    sheets: [hang(:long_sheet, 600, 130)],
    upper_note: Note("You ruined my / shoes. Please / do it again."),
    lower_note: Note("I buried my / nose in your / jasmine scarf."),
  },
}

const mother = Chapter {
  title: "Mother Suspects",
  hint: "Widow Pia hardly blinks, but someone is reeling a sheet along. Travel with it.",
  afterword: "Mira's mother says nothing, and hangs out an extra sheet.",
  rumor: Rumor {
    words: ["incurable", "laundry"],
    secrets: ["Mother"],
    outcome: "Widow Pia's five sisters arrive in black, and sit up with a pillowcase until the end.",
  },
  rumor_turns: [3.7s, 7.8s, 12.9s],
  courtyard: Courtyard {
    neighbors: [
      neighbor(:pia, :upstairs, 750, (630, 870), shutters(12s, opens_at: 3s, open_for: 11s)),
    ],
    sheets: [hang(:long_sheet, 675, 116, drift: Swing { distance: 150 })],
    upper_note: Note("Mother knows. / She says I smile / at the laundry."),
    lower_note: Note("The doctor says / my fever is / incurable. Good."),
  },
}

const confession = Chapter {
  title: "The Confession",
  hint: "What hides you from upstairs may not hide you from downstairs.",
  afterword: "Neither of them burns anything.",
  rumor: Rumor {
    words: ["burn", "the", "sock"],
    secrets: ["love", "loved"],
    outcome: "The baker lends his oven, and Father Anselmo says a few words. It is the wrong sock.",
  },
  rumor_turns: [5.8s, 9.2s, 14.1s],
  courtyard: Courtyard {
    neighbors: [
      neighbor(:bruna, :upstairs, 450, (250, 680), shutters(6s, open_for: 2.5s)),
      neighbor(:baker, :downstairs, 750, (520, 960), shutters(6s, opens_at: 0.5s, open_for: 2.5s)),
      neighbor(:anselmo, :downstairs, 450, (390, 510), shutters(12s, open_for: 3s)),
    ],
    sheets: [hang(:high_towel, 452, 62), hang(:low_towel, 750, 66), hang(:long_sheet, 600, 120)],
    upper_note: Note("I am shameless / and I love you. / Burn this."),
    lower_note: Note("Guilty secret. / I have loved you / since the sock."),
  },
}

const question = Chapter {
  title: "The Question",
  hint: "Word has got round. Watch for a while first: the clock waits for your first haul.",
  afterword: "The two questions pass each other in the middle. Nobody sleeps.",
  rumor: Rumor {
    words: ["pawned", "laundry"],
    secrets: ["enough", "marry"],
    outcome: "The Colonel storms the pawnshop, and marches home in triumph with a stranger's nightgown.",
  },
  rumor_turns: [8.4s, 13.5s, 14.7s],
  courtyard: Courtyard {
    neighbors: [
      neighbor(:pia, :upstairs, 300, (330, 560), shutters(6s, open_for: 3.5s)),
      neighbor(:anselmo, :upstairs, 900, (640, 870), shutters(4s, opens_at: 1s)),
      neighbor(
        :colonel,
        :downstairs,
        600,
        (300, 420),
        shutters(12s, opens_at: 2s, open_for: 9s),
        sweep: Swing { distance: 480, period: 6 * second },
      ),
      neighbor(:nino, :upstairs, 600, (510, 690), shutters(3s, open_for: 1s)),
    ],
    sheets: [
      hang(:long_sheet, 410, 120), hang(:short_sheet, 600, 100), hang(:low_towel, 600, 56),
      hang(:long_sheet, 790, 120),
    ],
    upper_note: Note("Enough laundry. / Will you / marry me?"),
    lower_note: Note("I pawned my / trumpet. Will / you marry me?"),
  },
}

const answer = Chapter {
  title: "The Answer",
  hint: "Everyone is home tonight. Take it one shelter at a time.",
  afterword: "They tell the neighbors themselves, and everyone pretends to have known all along.",
  rumor: Rumor {
    words: ["sock", "forever"],
    secrets: ["yes"],
    outcome: "Nobody knows what it means, but it sounds stirring. By Sunday it's the town motto.",
  },
  rumor_turns: [10.5s, 12.3s, 13.8s],
  courtyard: Courtyard {
    neighbors: [
      neighbor(:bruna, :upstairs, 300, (310, 500), shutters(6s, open_for: 3s)),
      neighbor(:colonel, :upstairs, 600, (340, 440), shutters(12s, open_for: 8s), sweep: Swing {
        distance: 420,
      }),
      neighbor(:pia, :upstairs, 900, (700, 890), shutters(6s, opens_at: 1s, open_for: 3s)),
      neighbor(:baker, :downstairs, 450, (440, 700), shutters(4s, open_for: 1.5s)),
      neighbor(:anselmo, :downstairs, 750, (500, 760), shutters(12s, opens_at: 6s, open_for: 4s)),
      neighbor(:nino, :downstairs, 900, (760, 920), shutters(3s, opens_at: 1s, open_for: 0.8s)),
    ],
    sheets: [
      hang(:long_sheet, 385, 116),
      hang(:long_sheet, 560, 130, drift: Swing { distance: 80 }),
      hang(:long_sheet, 815, 116),
    ],
    upper_note: Note("Yes, you / impossible man. / Yes, yes!"),
    lower_note: Note("Yes! Keep the / sock. Keep me / forever."),
  },
}
