// Every version of the rumor, each under the one that the player thinks it came from.
import extra/tree_view
import extra/viewers/trees
import ../game
import ../pencil
import ../rules/scene { SeenTent }
import ../valley/camp { hue }
import ./copy_from { CopyFrom }
import ./eraser { Eraser }
import ./list_rows { all_ids, tent_with }
import ./places { Places }
import ./row_moves { MovableRows }
import ./wording { Wording }

pub view FamilyTree() {
  var open = all_ids
  live outline = trees.from_records(
    game.tents,
    tent => trees.Item { id: tent.name.name, label: tent.name.title() },
    tent => game.teller_of(tent).map(teller => Text(teller.name.name)),
  )

  // The tree isn't told which row is chosen, since it would scroll there and take the map out of
  // view.
  live tree = tree_view.tree(
    @outline,
    open: @open,
    selects_branches: true,
    on.select: choose(value),
    on.open: @open = value,
  )

  // A new arrow mustn't hide its tent inside a closed branch.
  task unfold {
    restart on game.tree.tellers

    @open = all_ids
  }

  <MovableRows tree={@tree} label="The rumor's family tree" class="family-tree">
    view text(tent, is_target) { <Version tent={tent} is_target={is_target}/> }
    view buttons(row) {
      if tent_with(row.id) is some(tent) and is_erasable(tent) {
        <Eraser
          key={tent.name}
          name={tent.name}
          on.miss={
            @tree.activate(row.position)
            Window.focus(@tree.id)
          }
        />
      }
    }
  </MovableRows>
}

fn is_erasable(tent: SeenTent) -> Bool { game.teller_of(tent) is not none and not game.is_solved }

fn choose(id: Str) {
  if tent_with(id) is some(tent) { pencil.choose(tent) }
}

// A version is compared with the chosen tent's, or else with its teller's.
view Version(tent: SeenTent, is_target: Bool) {
  live other = pencil.chosen else game.teller_of(tent) else tent
  live is_hidden = pencil.chosen is some(chosen) and not game.can_see(chosen, tent)

  <span
    class="version"
    class.picked={pencil.chosen == tent}
    class.erasable={is_erasable(tent)}
    class.target={is_target}
    class.misted={tent.is_misted()}
    data-version={tent.name.name}
  >
    <span class="tag">
      <b style.--hue={hue(tent.name)}>{tent.name.title()}</b>
      if tent.is_misted() { <span class="sr-only">" misted "</span> }
      if @is_hidden { <i class="behind">"behind a ridge"</i> }
    </span>
    if game.versions.get(tent.name) is some(words) {
      <Wording
        words={words}
        other={game.versions.get(@other.name) else words}
        all={game.versions.values()}
      />
    } else if tent.message is some(message) {
      <span class="partial">{game.letters.transcript(tent.name, message)}</span>
    } else {
      <span class="partial">"Misted. What did it say?"</span>
    }
    if tent.is_misted() {
      <span class="guess" key={tent.name}>
        <CopyFrom name={tent.name}/><Places name={tent.name}/>
      </span>
    }
  </span>
}
