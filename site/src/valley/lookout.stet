// The valley as the player sees it from her cabin.
import extra/zoomable { Zoom, Zoomable }
import ../game
import ../rules/sight { valley_height, valley_width }
import ./camp { Camp, Glow }
import ./scenery { Scenery }

pub view Lookout() {
  <section class="lookout">
    <Zoomable label="The valley" fills wheel_zooms>
      <div class="picture">
        <Scenery crags={game.truth.crags} clearings={game.tents.map(tent => tent.place)}/>
        <svg
          class="camps"
          viewBox="0 0 {valley_width} {valley_height}"
          role="img"
          aria-label="{game.tents.size} tents, blinking on dark hillsides"
        >
          <Glow/>
          for i, tent in game.tents {
            <Camp tent={tent} is_lit={game.signals[i].at(game.time).is_lit}/>
          }
        </svg>
      </div>
    </Zoomable>
  </section>
}
