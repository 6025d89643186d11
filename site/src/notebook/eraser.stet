// The button that rubs out the arrow to a tent.
import icons { Icon }
import ../game
import ../rules/rumor { Name }

// It shows when its row is hovered over, and a browser takes a tap as a hover and then a click. So
// it can be clicked by a finger that came down on bare paper, which is a miss.
pub view Eraser(name: Name, on.miss) {
  var was_pressed = false

  task forget_press {
    run while @was_pressed

    await Window.wait_for_press_outside("[data-erases={name.name}]")
    @was_pressed = false
  }

  <button
    class="ghost icon small"
    aria-label="Rub out the arrow to {name.title()}"
    data-tip="Rub out this arrow"
    data-erases={name.name}
    on.pointerdown={@was_pressed = true}
    on.click={
      is_by_key = event.click_count == 0
      if @was_pressed or is_by_key { game.erase(name) } else { on.miss() }
    }
  >
    <Icon name={icons.eraser}/>
  </button>
}
