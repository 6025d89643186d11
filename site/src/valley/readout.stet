// The strip under the binoculars, which spells out the light that they hold.
import icons { Icon }
import ../binoculars { Pace }
import ../game
import ../rules/message { Word, spell }
import ../rules/scene { SeenTent }

pub view Readout() {
  <div class="pace segmented" role="group" aria-label="How fast the lights blink">
    for pace in Pace.all {
      <button
        class="small"
        aria-pressed={pace == binoculars.pace}
        on.click={binoculars.set_pace(pace)}
      >
        {pace.label}
      </button>
    }
  </div>
  if binoculars.held is some(tent) {
    <div class="readout">
      if tent.message is some(message) {
        <Spelling tent={tent} message={message}/>
      } else {
        <Misted tent={tent}/>
      }
      if not game.is_unread(tent) and binoculars.next_light is some(next) {
        <button class="primary small next" on.click={binoculars.look_at(next)}>
          "Next light"<Icon name={icons.arrow_right}/>
        </button>
      }
    </div>
  } else if not game.unread.is_empty() {
    <p class="readout advice">
      if binoculars.are_raised {
        "Drag until a light is inside the ring."
      } else {
        "Choose a light, or zoom in to raise your binoculars."
      }
    </p>
  }
}

view Misted(tent: SeenTent) {
  <strong>"{tent.name.title()} tent"</strong>
  <p class="excuse" role="status">
    "Mist hides its light. Work out its words from the other tents."
  </p>
}

view Spelling(tent: SeenTent, message: [Word]) {
  live marks = binoculars.beat_of(tent.name).marks
  live is_read = game.is_read(tent)
  live text = if @is_read { spell(message) } else { game.letters.transcript(tent.name, message) }

  <div class="heading">
    <strong>"{tent.name.title()} tent"</strong>
    <span class="marks" aria-hidden="true">
      for i, mark in @marks.bytes key i { <i class.dash={mark == '-'}></i> }
    </span>
    <span class="progress" class.done={@is_read} role="status">
      if @is_read { <Icon name={icons.check}/>"In your notebook" } else { "Hold it there…" }
    </span>
  </div>
  <p class="letters">
    for i, letter in @text.bytes key i {
      <span class.caught={letter != '_'}>"{Char(letter)}"</span>
    }
  </p>
}
