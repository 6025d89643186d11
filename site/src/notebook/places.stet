// Where she fills in what she thinks a misted tent said.
import ../game
import ../keys
import ../rules/guessing { label }
import ../rules/rumor { Name }
import ../rules/stories { words_in_a_story }

pub view Places(name: Name) {
  <span class="places" role="group" aria-label="What {name.title()} said">
    for place in 0..words_in_a_story { <Place name={name} place={place}/> }
  </span>
}

// The row round it mustn't take a press here as a choice or a drag, nor a key as a move.
view Place(name: Name, place: Size) {
  live choices = guessing.choices(game.lights.filter(game.is_read), place)
  live chosen: Text = game.tree.word_of(name, place).map(label) else ""

  <span class="place" role="presentation" on.click={event.stop_propagation()}>
    <span aria-hidden="true">{place + 1}</span>
    <select
      aria-label="{name.title()}'s place {place + 1}"
      value={@chosen}
      on.change={game.guess(name, place, @choices.first_where(word => label(word) == value))}
      on.pointerdown={event.stop_propagation()}
      on.keydown={
        event.stop_propagation()

        // The page's shortcuts keep out of a field, but here they have to work.
        keys.press(KeyEvent { ..event, in_text_field: false })
      }
    >
      <option value="" aria-label="empty"></option>
      for word in @choices key label(word) { <option value={label(word)}>{label(word)}</option> }
    </select>
  </span>
}
