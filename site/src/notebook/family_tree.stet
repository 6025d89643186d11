// Every version of the rumor, each under the one that the player thinks it came from.
import browser
import page
import extra/tree_view
import extra/tree_view/movable { Movable, Move }
import extra/viewers/trees
import ../game
import ../keys
import ../pencil
import ../rules/rumor { Name, Tent }
import ../valley/camp { hue }
import ./copy_from { CopyFrom }
import ./eraser { Eraser }
import ./places { Places }
import ./wording { Wording }

const all_ids = Name.all.map(name => Text(name.name))

pub view FamilyTree() {
  var open = all_ids
  live outline = trees.from_records(
    game.tents,
    tent => trees.Item { id: tent.name.name, label: tent.name.title() },
    tent => game.teller_of(tent).map(teller => Text(teller.name.name)),
  )

  // The tree isn't told which row is picked, since it would scroll there and take the map out of
  // view.
  live tree = tree_view.tree(
    @outline,
    open: @open,
    selects_branches: true,
    on.select: pick(value),
    on.open: @open = value,
  )

  // A new arrow mustn't hide its tent inside a closed branch.
  task unfold {
    restart on game.tree.tellers

    @open = all_ids
  }

  // Movable lifts a row and scrolls the list, but would drop it between two rows, and never into
  // its own branch. So where it lands is decided here. Movable has let go of the row by the time
  // that the release is heard.
  var held: Tent? = none
  var pointer = PointerEvent {}
  var target: Tent? = none

  fn follow(event: PointerEvent) {
    @pointer = event
    @held = game.tents.first_where(tent => page.exists("{row_of(tent)}.is-held"))
    @target = if @held is some(listener) { aimed_at(listener, event) } else { none }
  }

  fn drop(event: PointerEvent) {
    if @held is some(listener) and aimed_at(listener, event) is some(teller) {
      pencil.join(teller, listener)
    }

    let_go()
  }

  fn let_go() {
    @held = none
    @target = none
  }

  // Movable has the list capture the pointer that lifts a row.
  fn is_lifter(event: PointerEvent) -> Bool {
    document.get_element_by_id(@tree.id) is some(list) and list.has_pointer_capture(event.id)
  }

  // The browser would do the same for a finger that comes down on the list's bare paper.
  task release_other_fingers {
    document.on_pointerdown(press => {
      if press.target?.as<Element>() is some(list) and list.id == @tree.id {
        list.release_pointer_capture(press.pointer_id)
      }
    })
  }

  // The rows can scroll under a pointer that's at rest.
  task keep_following {
    run while @held is not none

    loop {
      _ = await Window.next_frame()
      follow(@pointer)
    }
  }

  task cancel_on_escape {
    run while @held is not none

    await Window.wait_for_key("Escape")
    let_go()
  }

  // The tree takes any letter as the start of a row's name, and the page would never hear of it.
  <Movable
    tree={@tree}
    label="The rumor's family tree"
    class="family-tree"
    into_leaves
    locked={if game.is_solved { all_ids } else { [] }}
    on.move={if @held is none { move_by_keys(value) }}
    on.pointermove={if is_lifter(event) { follow(event) }}
    on.pointerup={if event.id == @pointer.id { drop(event) }}
    on.pointercancel={if event.id == @pointer.id { let_go() }}
    on.keydown={if event.target_is_self { keys.press(event) }}
  >
    view text(row) {
      if tent_with(row.id) is some(tent) { <Version tent={tent} is_target={@target == tent}/> }
    }
    view buttons(row) {
      if tent_with(row.id) is some(tent) and is_erasable(tent) {
        <Eraser
          key={tent.name}
          name={tent.name}
          on.miss={
            @tree.activate(row.position)
            Window.focus(@tree.id)
          }
        />
      }
    }
  </Movable>
}

fn tent_with(id: Str) -> Tent? { game.tent_named(try Name.from_name(id)) }

fn is_erasable(tent: Tent) -> Bool { game.teller_of(tent) is not none and not game.is_solved }

fn row_of(tent: Tent) -> Text { "[role=treeitem]:has([data-version={tent.name.name}])" }

// The tent whose row the pointer is on, unless that's the one that's held.
fn aimed_at(held: Tent, pointer: PointerEvent) -> Tent? {
  // A row that has scrolled out of the sheet still has a box.
  if not is_on(pointer, ".sheet") { return none }
  game.tents.first_where(tent => tent != held and is_on(pointer, row_of(tent)))
}

fn is_on(pointer: PointerEvent, selector: Str) -> Bool {
  box = page.rect(selector) else return false
  box.x <= pointer.client_x < box.x + box.width and box.y <= pointer.client_y < box.y + box.height
}

fn pick(id: Str) {
  if tent_with(id) is some(tent) { pencil.pick(tent) }
}

fn move_by_keys(change: Move) {
  listener = tent_with(change.id) else return
  if change.parent is some(id) and tent_with(id) is some(teller) {
    pencil.join(teller, listener)
  } else {
    game.erase(listener.name)
  }
}

// A version is compared with the picked tent's, or else with its teller's.
view Version(tent: Tent, is_target: Bool) {
  live other = pencil.picked else game.teller_of(tent) else tent
  live is_hidden = pencil.picked is some(chosen) and not game.can_see(chosen, tent)

  <span
    class="version"
    class.picked={pencil.picked == tent}
    class.erasable={is_erasable(tent)}
    class.target={is_target}
    class.misted={tent.is_misted}
    data-version={tent.name.name}
  >
    <span class="tag">
      <b style.--hue={hue(tent.name)}>{tent.name.title()}</b>
      if tent.is_misted { <span class="sr-only">" misted "</span> }
      if @is_hidden { <i class="behind">"behind a ridge"</i> }
    </span>
    if game.versions.get(tent.name) is some(words) {
      <Wording
        words={words}
        other={game.versions.get(@other.name) else words}
        all={game.versions.values()}
      />
    } else if tent.is_misted {
      <span class="partial">"Misted. What did it say?"</span>
    } else {
      <span class="partial">{game.letters.transcript(tent)}</span>
    }
    if tent.is_misted {
      <span class="guess" key={tent.name}>
        <CopyFrom name={tent.name}/><Places name={tent.name}/>
      </span>
    }
  </span>
}
