// The gossip, sewn together from patches. Each patch is a word, in the color of whoever read it.
import ../rules/gossip { Scrap }

pub view Sampler(title: Str, scraps: [Scrap]) {
  <figure class="sampler">
    <figcaption>{title}</figcaption>
    <p>
      for i, scrap in scraps key i {
        <span
          class="patch"
          style.background-color={scrap.teller.color}
          style.animation-delay="{200 + i * 90}ms"
        >
          {scrap.spoken()}
        </span>
      }
    </p>
  </figure>
}

pub view Tellers(scraps: [Scrap]) {
  <ul class="tellers">
    for teller in Set.of(scraps.map(scrap => scrap.teller)) {
      <li>
        <b style.color={teller.color}>{teller.title}</b>
        " {teller.habit}: "
        <q>{gossip.told_by(scraps, teller).map(scrap => scrap.spoken()).join("… ")}"!"</q>
      </li>
    }
  </ul>
}
