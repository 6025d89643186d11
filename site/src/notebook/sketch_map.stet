// The map in the notebook, on which the player draws who told whom.
import icons { Icon }
import page
import extra/sortable/dragging
import ../binoculars
import ../game
import ../pencil
import ../rules/scene { SeenTent }
import ../valley/camp { hue }
import ../valley/shapes
import ./strokes { Spot, spot }

// The part of the valley that's sketched.
const left = 100.0
const top = 280.0
const width = 1400.0
const height = 690.0

// How near to a tent a dragged arrow has to end.
const reach = 85.0

pub view SketchMap() {
  var dragged_from: SeenTent? = none
  live drag = dragging.drag<SeenTent>(
    on.lift: lift(value),
    on.follow: follow(),
    on.drop: drop(),
    on.cancel: let_go(),
  )
  var tip: Spot? = none
  live lamp = if @dragged_from is none { pencil.chosen } else { @dragged_from }

  fn lift(teller: SeenTent) {
    @dragged_from = teller
    follow()
  }

  fn follow() {
    box = page.rect("#sketch-map") else return
    @tip = Spot {
      x: left + (@drag.pointer.x - box.x) * width / box.width,
      y: top + (@drag.pointer.y - box.y) * height / box.height,
    }
  }

  fn drop() {
    follow()
    if @dragged_from is some(teller)
        and @tip is some(end)
        and tent_near(end) is some(listener)
        and listener != teller {
      pencil.join(teller, listener)
    }

    let_go()
  }

  fn let_go() {
    @dragged_from = none
    @tip = none
  }

  task cancel_on_escape {
    run while @drag.is_lifted

    await Window.wait_for_key("Escape")
    @drag.stop()
    let_go()
  }

  <div id="sketch-map" class="sketch-map" role="group" aria-label="Sketch map">
    <svg viewBox="{left} {top} {width} {height}" role="presentation" on.click={pencil.put_down()}>
      if @lamp is some(tent) { <Shadows tent={tent}/> }
      for i, crag in game.scene.crags key i {
        <path class="crag" d={shapes.outline(crag)}/>
        <path class="face" d={shapes.moonlit_face(crag)}/>
      }
      for listener in game.tents {
        teller = game.teller_of(listener) else continue
        <path
          class="arrow"
          data-to={listener.name.name}
          style.stroke="hsl({hue(teller.name)} 60% 30%)"
          d={strokes.arrow_to_pin(teller.site, listener.site)}
        />
      }
      if @dragged_from is some(teller) and @tip is some(end) {
        <path class="arrow unfinished" d={strokes.arrow(spot(teller.site), end, 0.0)}/>
      }
    </svg>
    for tent in game.tents {
      <Pin
        tent={tent}
        is_hidden={@lamp is some(other) and not game.can_see(other, tent)}
        on.pointerdown={if not game.is_solved { @drag.begin(tent, event.handle, on_handle: true) }}
      />
    }
  </div>
}

fn tent_near(end: Spot) -> SeenTent? {
  game.tents.first_where(tent => spot(tent.site).distance_to(end) < reach)
}

// Lights up the ground that a tent can see.
view Shadows(tent: SeenTent) {
  <rect class="lamplight" x={left} y={top} width={width} height={height}/>
  for i, shadow in game.scene.crags.flat_map(crag => strokes.shadows(tent.site, crag)) key i {
    <path class="shadow" d={shadow}/>
  }
}

view Pin(tent: SeenTent, is_hidden: Bool, ...button) {
  live title = tent.name.title()
  live is_unread = game.is_unread(tent)
  live label = if tent.is_misted() { "{@title}, misted" } else { @title }

  <button
    class="plain pin"
    class.unread={@is_unread}
    class.misted={tent.is_misted()}
    class.out-of-sight={is_hidden}
    class.watched={binoculars.held == tent}
    style.left="{(F64(tent.site.x) - left) * 100.0 / width}%"
    style.top="{(F64(tent.site.y) - top) * 100.0 / height}%"
    style.--hue={hue(tent.name)}
    aria-label={
      if @is_unread {
        "Look at {@title}"
      } else if is_hidden {
        "{@label}, behind a ridge"
      } else {
        @label
      }
    }
    aria-pressed={pencil.chosen == tent}
    on.click={pencil.choose_or_join(tent)}
    ...
  >
    if @is_unread {
      "?"
    } else if tent.is_misted() {
      <Icon name={icons.cloud_fog}/>
    } else {
      {@title.first_bytes(1)}
    }
    <span>{@title}</span>
  </button>
}
