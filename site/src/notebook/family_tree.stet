// Every version of the rumor, each under the one that the player thinks it came from.
import icons { Icon }
import extra/tree_view
import extra/tree_view/movable { Movable, Move }
import extra/viewers/trees
import ../game
import ../keys
import ../pencil
import ../rules/rumor { Name, Tent }
import ../valley/camp { hue }
import ./wording { Wording }

const all_ids = Name.all.map(name => Text(name.name))

pub view FamilyTree() {
  var open = all_ids
  live outline = trees.from_records(
    game.tents,
    tent => trees.Item { id: tent.name.name, label: tent.name.title() },
    tent => game.teller_of(tent).map(teller => Text(teller.name.name)),
  )

  // The tree isn't told which row is picked, since it would scroll there and take the map out of
  // view.
  live tree = tree_view.tree(
    @outline,
    open: @open,
    selects_branches: true,
    on.select: pick(value),
    on.open: @open = value,
  )

  // A new arrow mustn't hide its tent inside a closed branch.
  task unfold {
    restart on game.arrows

    @open = all_ids
  }

  // The tree takes any letter as the start of a row's name, and the page would never hear of it.
  <Movable
    tree={@tree}
    label="The rumor's family tree"
    class="family-tree"
    into_leaves
    locked={if game.is_solved { all_ids } else { [] }}
    on.move={move(value)}
    on.keydown={if event.target_is_self { keys.press(event) }}
  >
    view text(row) {
      if tent_with(row.id) is some(tent) { <Version tent={tent}/> }
    }
    view buttons(row) {
      if tent_with(row.id) is some(tent)
          and game.teller_of(tent) is not none
          and not game.is_solved {
        <button
          class="ghost icon small"
          aria-label="Rub out the arrow to {row.label}"
          data-tip="Rub out this arrow"
          on.click={game.erase(tent.name)}
        >
          <Icon name={icons.eraser}/>
        </button>
      }
    }
  </Movable>
}

fn tent_with(id: Str) -> Tent? { game.truth.tent(try Name.from_name(id)) }

fn pick(id: Str) {
  if tent_with(id) is some(tent) { pencil.pick(tent) }
}

fn move(change: Move) {
  listener = tent_with(change.id) else return
  if change.parent is some(id) and tent_with(id) is some(teller) {
    pencil.join(teller, listener)
  } else {
    game.erase(listener.name)
  }
}

// A version is compared with the picked tent's, or else with its teller's.
view Version(tent: Tent) {
  live other = pencil.picked else game.teller_of(tent) else tent

  <span class="version" class.picked={pencil.picked == tent} data-version={tent.name.name}>
    <b style.--hue={hue(tent.name)}>{tent.name.title()}</b>
    if game.letters.has_read(tent) {
      <Wording
        words={tent.message}
        other={if game.letters.has_read(@other) { @other.message } else { tent.message }}
      />
    } else {
      <span class="partial">{game.letters.transcript(tent)}</span>
    }
  </span>
}
