// The correspondence so far, with what the courtyard made of it.
import browser
import icons { Icon }
import ../game
import ../hands { FreshPressDialog }
import ../offers
import ../parts/rumor_offer { RumorOffer }
import ../parts/sampler { Sampler }
import ../parts/winnings { ThimbleIcon, Winnings }
import ../rules/correspondence { Exchange }

pub view Letters() {
  live exchanges = correspondence.exchanges(game.memories)

  <FreshPressDialog
    class="letters sheet-of-paper"
    aria-label="The letters"
    on.close={game.close_letters()}
  >
    <div class="heading">
      <h2>"The letters of Mira and Teo"</h2>
      <button class="ghost icon" aria-label="Close" on.click={game.close_letters()}>
        <Icon name={icons.x}/>
      </button>
    </div>
    if @exchanges.is_empty() {
      <p class="aside">"Nothing yet. Each note that arrives unseen is kept here."</p>
    } else {
      <p class="thimbles">
        <ThimbleIcon/>{game.memories.thimble_count().with_noun("thimble", "thimbles")}
      </p>
    }
    for exchange in @exchanges { <EveningPost exchange={exchange}/> }
  </FreshPressDialog>
}

view EveningPost(exchange: Exchange) {
  <div class="exchange">
    <div class="heading">
      <h3>"{exchange.number}. {exchange.title}"</h3>
      <Winnings memory={exchange.memory}/>
      <button
        class="small"
        aria-label="Replay evening {exchange.number}"
        on.click={
          game.close_letters()
          game.visit(exchange.number)
        }
      >
        "Replay"
      </button>
    </div>
    for letter in exchange.letters {
      if letter.text is some(text) {
        <p class="letter {letter.strand.name}">
          <i>{text}</i><small>{letter.strand.sender}</small>
        </p>
      } else {
        <p class="gap aside {letter.strand.name}">
          "{letter.strand.sender}'s note was read on the way."
        </p>
      }
    }
    if exchange.afterword is some(afterword) { <p class="afterword">{afterword}</p> }
    if not exchange.memory.gossip.is_empty() {
      <Sampler title="The courtyard's version" scraps={exchange.memory.gossip}/>
    }
    if exchange.memory.thimble is some(thimble) {
      <div class="planted">
        <Sampler title="The rumor they planted" scraps={thimble.scraps}/>
        <p class="outcome">{thimble.outcome}</p>
      </div>
    }
    if exchange.memory.hearts.keeps_both() { <Invitation number={exchange.number}/> }
  </div>
}

// A long correspondence has many rumors to check, so those that are scrolled to go first.
view Invitation(number: Int) {
  live is_waiting = offers.offer(number) is :checking

  fn watch(element: HTMLElement) {
    IntersectionObserver(entries => {
      for entry in entries { offers.set_in_view(number, entry.is_intersecting) }
    }).observe(element)
  }

  <div class="invitation">
    if @is_waiting { <span on.mount={watch(element)}></span> }
    <RumorOffer number={number}/>
  </div>
}
