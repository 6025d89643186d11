// The rules of the game, and how to work the page.
import widgets/dialog
import ./game

pub var is_open = false

pub fn open() { @is_open = true }

pub fn close() { @is_open = false }

pub view Rules() {
  <ul class="rules">
    <li>
      "One tent started it. Each of the others heard it from "
      <b>"one tent that it can see"</b>
      ". Only the rocky ridges block the view."
    </li>
    <li>
      "Each relay drops or swaps "
      <b>"at most one word"</b>
      ", and every later copy keeps that change."
    </li>
    <li>
      "A swap always makes a dull word "
      <b>"wilder"</b>
      ". Frogs become dinosaurs, and never the reverse."
    </li>
    <li>
      "Choose a tent, and the notebook marks each word that differs from its version as "
      <b>"dull"</b>
      " or "
      <b>"wild"</b>
      ". A dull word may still be swapped or dropped. A wild one was swapped in, and stays."
    </li>
    if game.has_mist {
      <li>
        <b>"Mist"</b>
        " hides a light from you alone. That tent sees, hears and tells like any other, and may even have started it. Work out its words from the tents round it, and fill in its six places. “Copy from” fills them with another tent's words, which you can then change. Once they're all filled, its row is compared by your words."
      </li>
    }
  </ul>
}

// The children are the list of keyboard shortcuts.
pub view Help(children: view(), on.close) {
  <dialog.Dialog class="help" aria-label="How to play" on.close={on.close()}>
    <h2 tabindex="-1" autofocus>"After lights out"</h2>
    <p>
      "The campers are passing a rumor from tent to tent by flashlight, and it has got out of hand."
    </p>
    <ol>
      <li>
        <b>"Read the lights. "</b>
        "Drag to sweep, and scroll or pinch to zoom. Hold a light in the ring to spell it out. Every tent repeats itself, so nothing is lost if you look away."
      </li>
      <li>
        <b>"Draw who told whom. "</b>
        "On the map, drag from a teller to its listener, or choose one and then the other. In the list, drag a message onto the one that it came from."
      </li>
      <li>
        <b>"Check your tree. "</b>
        "Just one tree fits the clues. A wrong tree or a hint costs a star, but never your last, and you never pay twice for the same one."
      </li>
    </ol>
    <h3>"How rumors travel"</h3>
    <Rules/>
    <h3>"Keys"</h3>
    children()
    <p class="muted">"While the valley has the focus, the arrow keys sweep, and + and − zoom."</p>
    <footer><button class="primary" on.click={on.close()}>"Back to the valley"</button></footer>
  </dialog.Dialog>
}
