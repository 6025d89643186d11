// The player's notebook, which lies open beside the valley.
import ../game
import ../help { Rules }
import ../pencil
import ./checking { Checking }
import ./family_tree { FamilyTree }
import ./sketch_map { SketchMap }

pub view Notebook() {
  <section class="notebook light" aria-label="Notebook">
    <div class="sheet">
      <hgroup>
        <h2>"Who started this, and what did they really say?"</h2>
        <p class="hearsay">"“{game.scene.hearsay}”"</p>
      </hgroup>
      <SketchMap/>
      <p class="prompt" role="status">{prompt()}</p>
      <FamilyTree/>
      <aside><h2>"How rumors travel"</h2><Rules/></aside>
    </div>
    <Checking/>
  </section>
}

fn prompt() -> Text {
  if game.is_solved {
    "You've traced it. Here's how it grew, a word at a time."
  } else if pencil.chosen is some(tent) {
    "{tent.name.title()} can see the lit ground. Choose a tent there that it told."
  } else if game.lights_read < 2 {
    "Read some lights first. Choose a ? to turn your binoculars to it."
  } else {
    "Choose a tent to compare it, or drag from it to a tent that it told."
  }
}
