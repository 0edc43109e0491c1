import ./evening { Evening }

const sock = Rumor { words: ["stolen", "sock"], secrets: ["confess"], outcome: "" }

// The second haul leaves "stolen" and "sock" in the light, if it ends from tick 569 to tick 593.
fn sock_turns(until: Int) -> List<Int> { [180, 390, 510, until, 870] }

test "a plan hauls from each press to its release, and holds the last all the way" {
  plan = plan_of([722, 724, 727])
  expect plan.start == 2
    and plan.hauls == [true, true, false, false, false] + List.filled(420, true)
  expect plan_of([-6]) == Plan { start: 714, hauls: List.filled(420, true) }
}

test "a crossing passes only with a tenth of a second to spare on both sides" {
  checked = Evening(1).checked
  (until, is_planted, is_fair) = each(
    (568, false, false),
    (569, true, false),
    (574, true, false),
    (575, true, true),
    (587, true, true),
    (588, true, false),
    (593, true, false),
    (594, false, false),
  )
  expect plants(checked.courtyard, sock, sock_turns(until)) == is_planted
  expect (check(checked, sock, sock_turns(until)) is not none) == is_fair
}

test "a rumor is refused if holding on plants it from just over one start in ten" {
  checked = Evening(4).checked
  goat = Rumor { words: ["midnight", "goat"], secrets: ["chapel"], outcome: "" }
  expect is_forgiving(checked.courtyard, goat, [264, 342, 408])
  expect lucky_starts(checked.courtyard, goat) == 73
  expect check(checked, goat, [264, 342, 408]) is none
}

test "a rumor needs two or three different words from the notes, and one or two others as secrets" {
  checked = Evening(1).checked
  odd = each(
    Rumor { ..sock, words: ["stolen"] },
    Rumor { ..sock, words: ["sock", "Sock."] },
    Rumor { ..sock, words: ["stolen", "sock", "back", "your"] },
    Rumor { ..sock, secrets: [] },
    Rumor { ..sock, secrets: ["goat"] },
    Rumor { ..sock, secrets: ["sock"] },
    Rumor { ..sock, secrets: ["confess", "dropped", "purpose"] },
  )
  expect not is_well_formed(checked.courtyard, odd) and check(checked, odd, sock_turns(580)) is none
}
