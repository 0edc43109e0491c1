// The hearts and the thimble that an evening has won.
import icons { Icon }
import ../rules/album { Memory }

pub view Winnings(memory: Memory) {
  won = memory.hearts

  <span class="hearts" role="img" aria-label="{won.count()} of 3 hearts">
    for i in 0..3 {
      <span class="heart" class.won={i < won.count()}><Icon name={icons.heart}/></span>
    }
  </span>
  if memory.thimble is not none {
    <span class="thimble" role="img" aria-label="Thimble won" title="Thimble won">
      <ThimbleIcon/>
    </span>
  }
}

pub view ThimbleIcon() {
  <svg class="thimble-icon" viewBox="0 0 20 24" aria-hidden="true">
    <path d="M3 18L4.5 7Q5 2 10 2T15.5 7L17 18M2 18h16v4H2z"/>
    <path d="M8 7h0M12 7h0M10 10.5h0M7.5 14h0M12.5 14h0" stroke-width="2"/>
  </svg>
}
