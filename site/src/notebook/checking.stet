// The foot of the notebook, where the player has her tree checked.
import icons { Icon }
import ../game
import ../pencil
import ../rules/guessing
import ../rules/nights { Night }
import ../rules/stories { words_in_a_story }
import ../stars { Stars }

pub view Checking() {
  live drawn = game.tents.count(tent => game.teller_of(tent) is not none)
  live needed = game.tents.size - 1
  live misted = game.tents.filter(tent => tent.is_misted())
  live filled = @misted.sum(tent => guessing.places_filled(game.tree, tent.name))
  live places = @misted.size * words_in_a_story
  live is_ready = game.unread.is_empty() and @drawn == @needed and @filled == @places

  fn check() {
    pencil.put_down()
    game.check()
  }

  <footer>
    <div role="status">
      if not game.is_solved { <Remarks/> }
    </div>
    <div class="row">
      <div class="tally">
        <Stars count={game.inquiry.stars}/>
        <small>
          if game.unread.is_empty() {
            "{@drawn} of {@needed} arrows"
          } else {
            "{game.lights_read} of {game.light_count} lights read"
          }
        </small>
        if game.unread.is_empty() and @places > 0 { <small>"{@filled} of {@places} words"</small> }
      </div>
      if not game.is_solved {
        <button
          class="ghost"
          data-tip="A new hint costs a star"
          disabled={not game.unread.is_empty() or game.inquiry.hint is not none}
          on.click={game.take_hint()}
        >
          <Icon name={icons.lightbulb}/>"Hint"
        </button>
        <button
          class="primary"
          disabled={not @is_ready or game.inquiry.is_checked}
          on.click={check()}
        >
          "Check my tree"
        </button>
      } else if Night.of(game.night + 1) is some(next) {
        <button class="primary" on.click={game.go_to(next)}>"Next night"</button>
      } else {
        <p>"That was the last night of camp. Sleep well!"</p>
      }
    </div>
  </footer>
}

view Remarks() {
  if game.complaint is some(sentence) { <p class="remark">{sentence}</p> }
  if game.hint is some(sentence) { <p class="remark">{sentence}</p> }
}
