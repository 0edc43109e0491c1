// The top of the page: the title, the choice of evening and the tools.
import icons { Icon }
import ../game
import ../parts/winnings { Winnings }
import ../sound

pub view Masthead() {
  <header>
    <h1>"Notes on the Clothesline"</h1>
    <EveningPicker/>
    <div class="tools">
      <button
        class="ghost icon"
        aria-label="Start over"
        title="Start over (R)"
        on.click={game.start_over()}
      >
        <Icon name={icons.rotate_ccw}/>
      </button>
      <button class="ghost" aria-label="Show me how" on.click={game.demonstrate()}>
        <Icon name={icons.lightbulb}/>
        <span class="wide-only">"Show me"</span>
      </button>
      <button class="ghost" aria-label="Letters" on.click={game.open_letters()}>
        <Icon name={icons.mail}/>
        <span class="wide-only">"Letters"</span>
        <span class="count">{game.memories.letter_count()}</span>
      </button>
      <button
        class="ghost icon"
        aria-label="Sound"
        aria-pressed={not sound.is_muted}
        on.click={sound.toggle()}
      >
        <Icon name={if sound.is_muted { icons.volume_x } else { icons.volume_2 }}/>
      </button>
    </div>
  </header>
}

view EveningPicker() {
  number = game.tonight.number

  <div class="picker">
    <button
      class="ghost icon"
      aria-label="Earlier evening"
      disabled={number == 1}
      on.click={game.visit(number - 1)}
    >
      <Icon name={icons.chevron_left}/>
    </button>
    <h2>"Evening {number}: {game.tonight.title}"</h2>
    <Winnings memory={game.memories.memory(number)}/>
    <button
      class="ghost icon"
      aria-label="Later evening"
      disabled={not game.can_go_on}
      on.click={game.visit(number + 1)}
    >
      <Icon name={icons.chevron_right}/>
    </button>
  </div>
}
