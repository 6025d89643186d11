// The valley as the player sees it from her cabin.
import ../binoculars { Lenses }
import ../game
import ../rules/aim { reading_scale, ring_radius }
import ../rules/sight { valley_height, valley_width }
import ./camp { Camp, Gradients }
import ./finale { Replay, Reveal }
import ./readout { Readout }
import ./scenery { Scenery }

pub view Lookout() {
  <section class="lookout">
    <Lenses>
      <div class="picture">
        <Scenery
          crags={game.scene.crags}
          clearings={game.tents.map(tent => tent.site)}
          is_dawn={game.is_solved}
        />
        // The lights have an svg of their own, so that a blink doesn't repaint the forest.
        <svg
          class="camps"
          viewBox="0 0 {valley_width} {valley_height}"
          role="img"
          aria-label={description()}
        >
          <Gradients/>
          if game.solution is some(truth) { <Replay key={game.night} truth={truth}/> }
          for tent in game.tents {
            <Camp
              tent={tent}
              is_lit={binoculars.beat_of(tent.name).is_lit}
              is_read={game.is_read(tent)}
              is_close={binoculars.are_raised}
              on.choose={binoculars.look_at(tent)}
            />
          }
        </svg>
      </div>
    </Lenses>
    <Eyepieces/>
    <Readout/>
    <div role="status">
      if game.solution is some(truth) and not binoculars.are_raised { <Reveal truth={truth}/> }
    </div>
  </section>
}

fn description() -> Text {
  tents = "{game.tents.size} tents, blinking on dark hillsides"
  misted = game.tents.filter(tent => tent.is_misted()).map(tent => tent.name.title())
  if misted.is_empty() { tents } else { "{tents}. Mist hides {misted.join(" and ")}." }
}

// The dark rim closes in as the player zooms.
view Eyepieces() {
  live closeness = ((binoculars.zoom.scale - 1.0) / (reading_scale - 1.0)).clamp(0.0, 1.0)
  live lenses = "M0 -415A500 500 0 1 0 0 415A500 500 0 1 0 0 -415Z"

  <svg
    class="eyepieces"
    viewBox="{-valley_width / 2} {-valley_height / 2} {valley_width} {valley_height}"
    aria-hidden="true"
  >
    <g opacity={@closeness} transform="scale({1.7 - 0.7 * @closeness})">
      for width in 20..=160 by 20 { <path class="blur" stroke-width={width} d={@lenses}/> }
      <path class="rim" d="M-9000 -9000H9000V9000H-9000Z{@lenses}"/>
    </g>
    if binoculars.are_raised {
      <g class="ring" class.holding={binoculars.held is not none}>
        <circle r={ring_radius}/>
        // A pip points the way to each light that's still to be read.
        for tent in game.unread {
          if tent == binoculars.held { continue }
          angle = aim.bearing(tent.site, binoculars.zoom.x, binoculars.zoom.y)
          <path
            class="pip"
            d="M{ring_radius + 42.0} -11l22 11l-22 11z"
            transform="rotate({angle.to_fixed(0)})"
          />
        }
        for angle in 0..360 by 90 {
          <path d="M{ring_radius - 14.0} 0h44" transform="rotate({angle})"/>
        }
      </g>
    }
  </svg>
}
