// How the evening went.
import icons { Icon }
import ../game
import ../parts/note_card { NoteCard }
import ../parts/rumor_offer { RumorSwitch }
import ../parts/sampler { Patchwork, Sampler, Tellers }
import ../parts/winnings { ThimbleIcon }
import ../rules/gossip
import ../rules/hearts { Hearts }
import ../rules/line { Strand }
import ../rules/routine
import ../rules/rumor { Rumor }

table headline(upper_is_kept: Bool, lower_is_kept: Bool) -> Str {
  true  | true  => "Nobody saw a thing"
  false | false => "The whole courtyard is talking"
  _     | _     => "One secret kept, one let slip"
}

table rumor_headline(is_planted: Bool, is_spoiled: Bool) -> Str {
  true  | _     => "The rumor is planted"
  false | true  => "A secret got out"
  false | false => "The rumor didn't take"
}

pub view Verdict() {
  var is_aside = false

  fn put_aside() {
    @is_aside = true
    Window.scroll_to("top")
  }

  if @is_aside {
    <div class="choices">
      <button class="primary" autofocus on.click={@is_aside = false}>"Show the verdict"</button>
      <button on.click={game.start_over()}>"Try again"</button>
    </div>
  } else {
    <section class="verdict sheet-of-paper" aria-label="How the evening went">
      match game.aim {
        :secrecy => <OrdinaryVerdict/>
        :planting(plot) => <RumorVerdict rumor={plot.rumor}/>
      }
      <Choices/>
      <button class="link look" on.click={put_aside()}>"Look at the courtyard"</button>
    </section>
  }
}

view OrdinaryVerdict() {
  won = game.hearts_won
  scraps = gossip.overheard(game.attempt)

  <Headline text={headline(won.upper, won.lower)}/>
  <Prizes won={won}/>
  <Notes/>
  if game.is_success {
    <p class="afterword">{game.tonight.afterword}</p>
  } else {
    <Sampler title="This evening's gossip" scraps={scraps}/>
    <Tellers scraps={scraps}/>
  }
}

view RumorVerdict(rumor: Rumor) {
  <Headline text={rumor_headline(game.is_success, game.aim.is_spoiled_by(game.attempt))}/>
  if game.is_success {
    <p class="thimbles"><ThimbleIcon/>"This evening's thimble is yours"</p>
  }
  <Notes/>
  <Patchwork title="The rumor" patches={rumor.patches(game.attempt)}/>
  for i, slip in rumor.slips(game.attempt) key i {
    <p class="slip">
      <b style.color={slip.teller.color}>{slip.teller.title}</b>
      " read the secret: "
      <q>{slip.spoken()}</q>
    </p>
  }
  if rumor.thimble(game.attempt) is some(thimble) { <p class="afterword">{thimble.outcome}</p> }
}

// Focusing the main button scrolls down to it, which in a long verdict would hide how the try went.
view Headline(text: Str) {
  <h2 id="headline" on.mount={Window.scroll_into_view("headline")}>{text}</h2>
}

view Notes() {
  <div class="notes">
    for strand in Strand.all {
      <NoteCard attempt={game.attempt} strand={strand} aim={game.aim}/>
    }
  </div>
}

view Prizes(won: Hearts) {
  bell = game.tonight.checked.bell() / routine.second

  <ul class="prizes">
    for strand in Strand.all {
      <Prize is_won={won.keeps(strand)} label="{strand.sender}'s note unseen"/>
    }
    <Prize
      is_won={won.bell}
      label="Both unseen by the bell ({routine.seconds(game.attempt.elapsed)} of {bell} s)"
    />
  </ul>
}

view Prize(is_won: Bool, label: Str) {
  <li class.won={is_won}>
    <span
      class="heart"
      class.won={is_won}
      role="img"
      aria-label={if is_won { "Won" } else { "Missed" }}
    >
      <Icon name={icons.heart}/>
    </span>
    {label}
  </li>
}

view Choices() {
  is_success = game.is_success

  <div class="choices">
    <button class.primary={not is_success} autofocus={not is_success} on.click={game.start_over()}>
      "Try again"
    </button>
    <RumorSwitch/>
    if game.can_go_on {
      <button
        class.primary={is_success}
        autofocus={is_success}
        on.click={game.visit(game.tonight.number + 1)}
      >
        "Next evening"
      </button>
    }
  </div>
  if not game.can_go_on {
    <p class="aside">"Get one note across unseen to reach the next evening."</p>
  }
}
