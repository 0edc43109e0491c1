// Ways across a courtyard, for `player.take_turns`. Times count from the start of a try.
import test_tabs
import ./player

// The rope is pressed and released by turns, and the last press gets the notes there at `arrival`.
pub data Route { turns: List<Duration>, arrival: Duration }

// In the first courtyard, Signora Bruna looks out for the first 2.2 seconds of every 6. This sets
// out after her first look, waits behind the sheet through her second, and sets out again.
const past_the_sheet: List<Duration> = [3s, 6.5s, 8.5s]

pub const unseen = Route { turns: past_the_sheet, arrival: 12s }

// This stops in the open for her third look, when she reads Mira's "stolen", "back?" and "sock."
pub const stolen_sock = Route { turns: past_the_sheet + [9.6s, 14.5s], arrival: 16.9s }

// This stops a little sooner, so that she reads only "stolen".
pub const only_stolen = Route { turns: past_the_sheet + [9.4s, 14.5s], arrival: 17.1s }

// This then stops again for her fourth look, when she reads Teo's "sock".
pub const stolen_and_his_sock = Route { turns: only_stolen.turns + [16.2s, 20.5s], arrival: 21.4s }

// This plants the seventh evening's rumor.
pub const burn_the_sock = Route { turns: [3s, 6.4s, 11.3s], arrival: 14.9s }

pub fn Route.until(self, end: Duration) -> List<Duration> {
  @turns.filter(turn => turn < end) + [end]
}

pub fn Route.just_short(self) -> List<Duration> { @until(@arrival - 100ms) }

// The notes have arrived, but the verdict is still to come.
pub fn Route.just_across(self) -> List<Duration> { @until(@arrival + 100ms) }

pub fn Route.to_verdict(self) -> List<Duration> { @until(@arrival + 1.5s) }

test "each route across the first courtyard arrives when it says" with test_tabs {
  route = each(unseen, stolen_sock, only_stolen, stolen_and_his_sock)
  tab = player.open_game()
  player.take_turns(tab, route.just_short())
  expect player.pegs(tab) == (1008, 192)
}
