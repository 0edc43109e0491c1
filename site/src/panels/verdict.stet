// How the evening went.
import icons { Icon }
import ../game
import ../rules/gossip
import ../rules/hearts { Hearts }
import ../rules/line { Strand }
import ../rules/routine
import ./desk { NoteCard }
import ./sampler { Sampler, Tellers }

table headline(upper_is_kept: Bool, lower_is_kept: Bool) -> Str {
  true  | true  => "Nobody saw a thing"
  false | false => "The whole courtyard is talking"
  _     | _     => "One secret kept, one let slip"
}

pub view Verdict() {
  var is_aside = false

  fn put_aside() {
    @is_aside = true
    Window.scroll_to("top")
  }

  if @is_aside {
    <div class="choices">
      <button class="primary" autofocus on.click={@is_aside = false}>"Show the verdict"</button>
      <button on.click={game.start_over()}>"Try again"</button>
    </div>
  } else {
    <section class="verdict sheet-of-paper" aria-label="How the evening went">
      <Secrecy/>
      <button class="link look" on.click={put_aside()}>"Look at the courtyard"</button>
    </section>
  }
}

view Secrecy() {
  won = game.hearts_won
  scraps = gossip.overheard(game.attempt)

  <h2>{headline(won.upper, won.lower)}</h2>
  <Prizes won={won}/>
  <div class="notes">
    for strand in Strand.all { <NoteCard attempt={game.attempt} strand={strand}/> }
  </div>
  if scraps.is_empty() {
    <p class="afterword">{game.tonight.afterword}</p>
  } else {
    <Sampler title="This evening's gossip" scraps={scraps}/>
    <Tellers scraps={scraps}/>
  }
  <Choices is_secret={scraps.is_empty()}/>
}

view Prizes(won: Hearts) {
  bell = game.tonight.checked.bell() / routine.second

  <ul class="prizes">
    for strand in Strand.all {
      <Prize is_won={won.keeps(strand)} label="{strand.sender}'s note unseen"/>
    }
    <Prize
      is_won={won.bell}
      label="Both unseen by the bell ({routine.seconds(game.attempt.elapsed)} of {bell} s)"
    />
  </ul>
}

view Prize(is_won: Bool, label: Str) {
  <li class.won={is_won}>
    <span
      class="heart"
      class.won={is_won}
      role="img"
      aria-label={if is_won { "Won" } else { "Missed" }}
    >
      <Icon name={icons.heart}/>
    </span>
    {label}
  </li>
}

view Choices(is_secret: Bool) {
  <div class="choices">
    <button class.primary={not is_secret} autofocus={not is_secret} on.click={game.start_over()}>
      "Try again"
    </button>
    if game.can_go_on {
      <button
        class.primary={is_secret}
        autofocus={is_secret}
        on.click={game.visit(game.tonight.number + 1)}
      >
        "Next evening"
      </button>
    }
  </div>
  if not game.can_go_on {
    <p class="aside">"Get one note across unseen to reach the next evening."</p>
  }
}
