// Which rumors are on offer. Each takes up to a second to check, so that's done on another core.
import worker
import ./game
import ./rules/evening
import ./rules/plot { Plot }
import ./rules/story

pub type Offer = unearned | checking | no_rumor | ready(Plot)

// What each finished check found, by its evening.
var findings = Map<Int, Offer>()

pub fn offer(number: Int) -> Offer {
  if not game.memories.memory(number).hearts.keeps_both() { return :unearned }
  @findings.get(number) else :checking
}

// The evenings whose entries in Letters are on the screen.
var in_view = Set<Int>()

pub fn set_in_view(number: Int, is_in_view: Bool) {
  if is_in_view { @in_view.add(number) } else { @in_view.swap_remove(number) }
}

// The story's few rumors are got ready in advance, and the rest only once they're asked for.
live last_wanted = if game.shows_letters { game.memories.latest() } else { story.chapters.size }

live wanted = [game.tonight.number]
  + List.filled_by(@last_wanted, i => i + 1).sorted_by(number => not @in_view.has(number))

live next = @wanted.first_where(number => offer(number) is :checking)

// A check is never cut short. A worker that's stopped runs on for a while, so flicking through the
// evenings would pile them up.
task check_rumors {
  run while @next is not none

  while @next is some(number) {
    found = await worker.run(() => check(number))

    // If the worker's script can't be loaded, a pause is better than no rumor.
    @findings[number] = found else check(number)
  }
}

fn check(number: Int) -> Offer {
  if evening.find_plot(number) is some(found) { :ready(found) } else { :no_rumor }
}
