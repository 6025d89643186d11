// Moving a row of the list, by mouse, by finger or by keys.
//
// Movable lifts a row, scrolls the list and hears the keys. But it would drop a row between two
// others, and never into its own branch, so where a drag lands is decided here. That rests on three
// things that Movable does but doesn't promise. row_moves.tests should fail if one of them changes.
//
// - The row that it has lifted has the class is-held.
// - It has the list capture the pointer that lifted the row.
// - It hears a release before the list's own handler does. By then it has reported its idea of the
//   drop to `on.move`, and let go of the row.
//
// family_tree.css hides Movable's marks for a drop, going by the list's class is-dragging.
// test/pixels.mjs checks that.
import browser
import page
import extra/tree_view { Row }
import extra/tree_view/movable { Movable, Move }
import ../game
import ../keys
import ../pencil
import ../rules/scene { SeenTent }
import ./list_rows { all_ids, tent_with }

// `text` draws a tent's row, and is told whether that row would take the drop.
pub view MovableRows(
  tree: tree_view.tree,
  label: Str,
  text: view(SeenTent, Bool),
  buttons: view(Row),
  ...div,
) {
  live drag = row_drag(tree.id)

  <Movable
    tree={tree}
    label={label}
    buttons={buttons}
    into_leaves
    locked={if game.is_solved { all_ids } else { [] }}
    on.move={
      // Movable reports the keys and its own drops alike. A drop is the one that comes while a row
      // is held here, and it's left to `on.pointerup`.
      if not @drag.is_holding { move_by_keys(value) }
    }
    on.pointermove={@drag.move(event)}
    on.pointerup={@drag.release(event)}
    on.pointercancel={@drag.cancel(event)}
    on.keydown={
      // The tree takes any letter as the start of a row's name, and the page would never hear of
      // it.
      if event.target_is_self { keys.press(event) }
    }
    ...
  >
    view text(row) {
      if tent_with(row.id) is some(tent) { text(tent, @drag.target == tent) }
    }
  </Movable>
}

fn move_by_keys(change: Move) {
  listener = tent_with(change.id) else return
  if change.parent is some(id) and tent_with(id) is some(teller) {
    pencil.join(teller, listener)
  } else {
    game.erase(listener.name)
  }
}

// Follows the row that Movable has lifted, and draws an arrow if it's dropped on another.
helper row_drag(list_id: HtmlName) {
  var held: SeenTent? = none
  pub live is_holding = @held is not none

  // The tent whose row would take the drop.
  pub var target: SeenTent? = none

  // Where the pointer that lifted the row was last. No other pointer has a say.
  var lifter = PointerEvent {}

  pub fn move(event: PointerEvent) {
    if document.get_element_by_id(list_id) is some(list) and list.has_pointer_capture(event.id) {
      follow(event)
    }
  }

  pub fn release(event: PointerEvent) {
    if event.id != @lifter.id { return }
    if @held is some(listener) and aimed_at(listener, event) is some(teller) {
      pencil.join(teller, listener)
    }

    let_go()
  }

  pub fn cancel(event: PointerEvent) {
    if event.id == @lifter.id { let_go() }
  }

  fn follow(event: PointerEvent) {
    @lifter = event
    @held = game.tents.first_where(tent => page.exists("{row_of(tent)}.is-held"))
    @target = if @held is some(listener) { aimed_at(listener, event) } else { none }
  }

  fn let_go() {
    @held = none
    @target = none
  }

  // A browser has whatever a finger comes down on capture it. So a second finger on the list's bare
  // paper would pass for the lifter, and could aim and drop the row that the first is holding.
  task release_other_fingers {
    document.on_pointerdown(press => {
      if press.target?.as<Element>() is some(list) and list.id == list_id {
        list.release_pointer_capture(press.pointer_id)
      }
    })
  }

  // The rows can scroll under a pointer that's at rest.
  task keep_following {
    run while @is_holding

    loop {
      _ = await Window.next_frame()
      follow(@lifter)
    }
  }

  task cancel_on_escape {
    run while @is_holding

    await Window.wait_for_key("Escape")
    let_go()
  }
}

fn row_of(tent: SeenTent) -> Text { "[role=treeitem]:has([data-version={tent.name.name}])" }

// The tent whose row the pointer is on, unless that's the one that's held.
fn aimed_at(held: SeenTent, pointer: PointerEvent) -> SeenTent? {
  // A row that has scrolled out of the sheet still has a box.
  if not is_on(pointer, ".sheet") { return none }
  game.tents.first_where(tent => tent != held and is_on(pointer, row_of(tent)))
}

fn is_on(pointer: PointerEvent, selector: Str) -> Bool {
  box = page.rect(selector) else return false
  box.x <= pointer.client_x < box.x + box.width and box.y <= pointer.client_y < box.y + box.height
}
