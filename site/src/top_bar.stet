import icons { Icon }
import ./calendar { Calendar }
import ./game
import ./sound { SoundButton }

pub view TopBar(on.help) {
  var shows_calendar = false

  <header>
    <h1><Icon name={icons.flashlight}/>"Flashlights Across the Valley"</h1>
    <button class="ghost" data-tip="Choose a night" on.click={@shows_calendar = true}>
      <Icon name={icons.moon}/>"Night {game.night}"
    </button>
    <SoundButton/>
    <button class="ghost icon" aria-label="How to play" data-tip="How to play" on.click={on.help()}>
      <Icon name={icons.circle_question_mark}/>
    </button>
  </header>
  if @shows_calendar { <Calendar on.close={@shows_calendar = false}/> }
}
