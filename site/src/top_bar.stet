import icons { Icon }
import ./calendar { Calendar }
import ./game

pub view TopBar() {
  var shows_calendar = false

  <header>
    <h1><Icon name={icons.flashlight}/>"Flashlights Across the Valley"</h1>
    <button class="ghost" data-tip="Choose a night" on.click={@shows_calendar = true}>
      <Icon name={icons.moon}/>"Night {game.night}"
    </button>
  </header>
  if @shows_calendar { <Calendar on.close={@shows_calendar = false}/> }
}
