// The gossip, sewn together from patches. Each patch is a word, in the color of whoever read it.
import ../rules/gossip { Scrap }

pub view Sampler(title: Str, scraps: [Scrap]) {
  <Patchwork title={title} patches={scraps.map(scrap => some(scrap))}/>
}

// A patch is blank if nobody read its word.
pub view Patchwork(title: Str, patches: [Scrap?]) {
  <figure class="sampler">
    <figcaption>{title}</figcaption>
    <p>
      for i, patch in patches key i {
        delay = 200 + i * 90
        if i > 0 {
          <span class="cross-stitch" style.animation-delay="{delay}ms">" "</span>
        }
        if patch is some(scrap) {
          <span
            class="patch"
            style.background-color={scrap.teller.color}
            style.animation-delay="{delay}ms"
          >
            {scrap.spoken()}
          </span>
        } else {
          <span
            class="patch blank"
            role="img"
            aria-label="An unread word"
            style.animation-delay="{delay}ms"
          ></span>
        }
      }
    </p>
  </figure>
}

pub view Tellers(scraps: [Scrap]) {
  <ul class="tellers">
    for teller in Set.of(scraps.map(scrap => scrap.teller)) {
      <li>
        <b style.color={teller.color}>{teller.title}</b>
        " {teller.habit}: "
        <q>{gossip.told_by(scraps, teller).map(scrap => scrap.spoken()).join("… ")}"!"</q>
      </li>
    }
  </ul>
}
