// The rumor and its secrets, which take the clock's place. Each changes as soon as it's read.
import icons { Icon }
import ../rules/crossing { Crossing }
import ../rules/rumor { Role, Rumor }

pub view Tally(rumor: Rumor, attempt: Crossing) {
  <div class="tally" role="status">
    <p>
      <span class="label">"Rumor"</span>
      for word in rumor.words { <Tag word={word} role={:rumor} attempt={attempt}/> }
    </p>
    <p>
      <span class="label">
        if rumor.secrets.size == 1 { "Secret" } else { "Secrets" }
      </span>
      for word in rumor.secrets { <Tag word={word} role={:secret} attempt={attempt}/> }
    </p>
  </div>
}

view Tag(word: Str, role: Role, attempt: Crossing) {
  live is_read = rumor.first_reading(word, attempt) is not none

  <span class="word {role.name}" class.read={@is_read}>
    {word}
    if @is_read {
      <span role="img" aria-label={if role == :rumor { "has landed" } else { "has slipped" }}>
        <Icon name={if role == :rumor { icons.check } else { icons.eye }}/>
      </span>
    } else {
      <Icon name={if role == :rumor { icons.circle_dashed } else { icons.eye_off }}/>
    }
  </span>
}
