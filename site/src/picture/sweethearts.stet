// Mira and Teo on their balconies. Teo's side is a mirror image of hers.
import ../rules/line { Hauled }
import ../rules/sight { Point }
import ./faces { Face, Heart }

pub view Sweethearts(hauled: Hauled, is_caught: Bool) {
  reach = (F64(hauled) / 14.0).sin() * 9.0

  <Balcony skin="#f0be9a" clothes="#d9506f" reach={reach} is_caught={is_caught}>
    <path d="M-21 0q0-24 22-24t20 24l3 30q-26 10-50 2z" fill="#46282c"/>
    <Face skin="#f0be9a"/>
    <path d="M-19 2q-2-22 20-22t18 18q-10-4-14-12q-8 12-24 16" fill="#46282c"/>
    <circle cx="-14" cy="-14" r="4" fill="#f5cf55" stroke="#fff6e3" stroke-width="4"/>
  </Balcony>
  <g transform="translate(1200 0) scale(-1 1)">
    <Balcony skin="#cf9268" clothes="#4f8fb8" reach={-reach} is_caught={is_caught}>
      <Face skin="#cf9268"/>
      <path
        d="M-17 2a8 8 0 0 1-2-14a10 10 0 0 1 14-9a10 10 0 0 1 16 2a8 8 0 0 1 6 14q-16-2-26-6z"
        fill="#2b1d25"
      />
    </Balcony>
  </g>
}

// The children are the head.
view Balcony(skin: Literal, clothes: Literal, reach: F64, is_caught: Bool, children: view()) {
  <path d="M-22 436l10-66-6-34q4-16 22-16t22 16l-6 34 10 66z" fill={clothes}/>
  <g transform="translate(4 298)">
    children()
    <Expression is_caught={is_caught}/>
  </g>
  <g fill="none" stroke-linecap="round" stroke-width="8" stroke={skin}>
    <path d="M20 334Q44 346 {66.0 + reach} {315.0 - reach / 2.0}"/>
    <path d="M-8 338Q12 372 46 {348.0 + reach}"/>
  </g>
  <path d="M-60 394H88M84 440v-90" stroke="#2b1d35" stroke-width="5"/>
  <path d="M-54 417H84" stroke="#2b1d35" stroke-width="46" stroke-dasharray="2.5 11"/>
  <path d="M-60 436H96v11H80l-16 14H-60z" fill="#d8bb9c"/>
}

view Expression(is_caught: Bool) {
  <g fill="none" stroke="#3a2433" stroke-width="1.8" stroke-linecap="round">
    if is_caught {
      <path d="M-4 1v2M9 1v2" stroke-width="3.5"/>
      <ellipse cx="3" cy="14" rx="2.5" ry="3.5"/>
    } else {
      <path d="M-8 3q3-4 7 0M6 3q3-4 7 0M-2 13q5 5 10 0"/>
      <g transform="translate(27 -30) rotate(15) scale(0.75)" stroke="none">
        <Heart color="#d9385f"/>
      </g>
    }
  </g>
}

// Hearts fly up from a note that has done its part.
pub view Flutter(from: Point) {
  for i in 0..7 {
    <g transform="translate({from.x} {from.y}) rotate({i * 3 % 7 * 16 - 48})">
      <g class="flutter" style.animation-delay="{i * 90}ms"><Heart color="#ff8fab"/></g>
    </g>
  }
}
