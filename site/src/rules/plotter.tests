import ./evening { Evening }
import ./samples { yard }

test "it passes over a rumor that can't be planted, and takes the next" {
  sock = Rumor { words: ["stolen", "sock"], secrets: ["confess"], outcome: "" }
  goat = Rumor { ..sock, words: ["stolen", "goat"] }
  later = Rumor { ..sock, words: ["sock", "back"] }
  expect hatch(Evening(1).checked, [goat, sock, later])?.rumor == sock
}

test "no rumor can be planted where nobody looks out" {
  empty = planner.solve(yard([], [])) else panic("no plan")
  expect hatch(empty, [Rumor { words: ["dove", "soup"], secrets: ["song"], outcome: "" }]) is none
}

test "a draft has no haul or stop that's too short for a hand" (seed: u32) {
  var rng = random.new(seed)
  turns = draft(edit rng, 3)
  expect turns.size == 7
  for i in 1..turns.size { expect turns[i] - turns[i - 1] >= 4 }
}
