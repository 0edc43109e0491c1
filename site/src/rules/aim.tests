import ./evening
import ./safety

// Plays the first evening, by presses and releases at these ticks. Gives whether the aim is
// spoiled, whether it's met, and on which strands.
fn judge(aim: Aim, turns: [Int]) -> (Bool, Bool, List<Strand>) {
  attempt = safety.rehearse(evening.Evening(1).checked.courtyard, plot.plan_of(turns))
  (
    aim.is_spoiled_by(attempt),
    aim.is_met_by(attempt),
    Strand.all.filter(strand => aim.is_met_on(strand, attempt)),
  )
}

fn planting_the_sock() -> Aim {
  :planting(evening.find_plot(1) else panic("it has no rumor"))
}

const unseen: List<Int> = [180, 390, 510]
const stolen_sock: List<Int> = [180, 390, 510, 576, 870]
const holding_on: List<Int> = [0]

test "any word spoils secrecy, but the other note can still do its part" {
  expect judge(:secrecy, unseen) == (false, true, [:upper, :lower])
  expect judge(:secrecy, stolen_sock) == (true, false, [:lower])
  expect judge(:secrecy, holding_on) == (true, false, [])
}

test "only a secret spoils a rumor, and the notes succeed or fail together" {
  aim = planting_the_sock()
  expect judge(aim, unseen) == (false, false, [])
  expect judge(aim, stolen_sock) == (false, true, [:upper, :lower])
  expect judge(aim, holding_on) == (true, false, [])
}

test "no aim is met before the notes arrive" {
  aim = each(Aim.secrecy, planting_the_sock())
  fresh = evening.Evening(1).checked.crossing(0)
  expect not aim.is_met_by(fresh) and not Strand.all.any(strand => aim.is_met_on(strand, fresh))
}

test "words have roles only in a rumor try" {
  words = ["sock.", "confess.", "back?"]
  expect words.map(word => planting_the_sock().role(word)) == [:rumor, :secret, :plain]
  expect words.all(word => Aim.secrecy.role(word) == :plain)
}
