// The gossip, sewn together from patches. Each word on a patch is in the color of whoever read it.
import ../rules/gossip { Patch, Scrap }

pub view Sampler(title: Str, scraps: [Scrap]) {
  <Patchwork title={title} patches={gossip.patches(scraps)}/>
}

// A patch is blank if nobody read its word.
pub view Patchwork(title: Str, patches: [Patch]) {
  <figure class="sampler">
    <figcaption>{title}</figcaption>
    <p>
      for i, patch in patches key i {
        delay = 200 + i * 90
        if i > 0 {
          <span class="cross-stitch" style.animation-delay="{delay}ms">" "</span>
        }
        if patch.first() is some(first) {
          // The patch's own color fills the hairline that can open between its parts.
          <span
            class="patch"
            style.background-color={first.teller.color}
            style.animation-delay="{delay}ms"
          >
            for at, scrap in patch key at {
              <span class="part" style.background-color={scrap.teller.color}>
                if at > 0 { " " }
                {scrap.spoken()}
              </span>
            }
          </span>
        } else {
          <span
            class="patch blank"
            role="img"
            aria-label="An unread word"
            style.animation-delay="{delay}ms"
          ></span>
        }
      }
    </p>
  </figure>
}

pub view Tellers(scraps: [Scrap]) {
  <ul class="tellers">
    for teller in Set.of(scraps.map(scrap => scrap.teller)) {
      <li>
        <b style.color={teller.color}>{teller.title}</b>
        " {teller.habit}: "
        <q>{gossip.told_by(scraps, teller).map(scrap => scrap.spoken()).join("… ")}"!"</q>
      </li>
    }
  </ul>
}
