// Where she fills in what she thinks a misted tent said.
import ../game
import ../rules/guessing { label }
import ../rules/rumor { Name }
import ../rules/stories { words_in_a_story }
import ./list_rows { keep_key_from_row, keep_press_from_row }

pub view Places(name: Name) {
  <span class="places" role="group" aria-label="What {name.title()} said">
    for place in 0..words_in_a_story { <Place name={name} place={place}/> }
  </span>
}

// A click on the number doesn't choose the row, but the row can be dragged by it.
view Place(name: Name, place: Size) {
  live choices = guessing.choices(game.messages_read.values(), place)
  live chosen: Text = game.tree.word_of(name, place).map(label) else ""

  <span class="place" role="presentation" on.click={keep_press_from_row(event)}>
    <span aria-hidden="true">{place + 1}</span>
    <select
      aria-label="{name.title()}'s place {place + 1}"
      value={@chosen}
      on.change={game.guess(name, place, @choices.first_where(word => label(word) == value))}
      on.pointerdown={keep_press_from_row(event)}
      on.keydown={keep_key_from_row(event)}
    >
      <option value="" aria-label="empty"></option>
      for word in @choices key label(word) { <option value={label(word)}>{label(word)}</option> }
    </select>
  </span>
}
