// Which rumors are on offer. Each takes up to a second to check, so that's done on another core.
import worker
import ./game
import ./rules/evening
import ./rules/plot { Plot }
import ./rules/story

pub type Offer = unearned | checking | no_rumor | ready(Plot)

var checked = Map<Int, Offer>()

pub fn offer(number: Int) -> Offer {
  if not game.memories.memory(number).hearts.keeps_both() { return :unearned }
  @checked.get(number) else :checking
}

// Tonight's comes first. The story's are got ready before anyone asks for them.
live wanted = [game.tonight.number] + List.filled_by(story.chapters.size, i => i + 1)
live next = @wanted.first_where(number => offer(number) is :checking)

task check_rumors {
  restart on @next

  number = @next else return
  found = await worker.run(() => check(number))

  // If the worker's script can't be loaded, a pause is better than no rumor.
  @checked[number] = found else check(number)
}

fn check(number: Int) -> Offer {
  if evening.find_plot(number) is some(found) { :ready(found) } else { :no_rumor }
}
