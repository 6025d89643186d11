// Where the binoculars point, and the reading of the light that they hold.
import json { Json }
import storage
import extra/zoomable { Zoom }
import ./game
import ./rules/aim
import ./rules/rumor { Name }
import ./rules/scene { SeenTent }
import ./rules/sight { valley_height, valley_width }
import ./rules/signal { Beat, signal_for }

const close_scale = 4.5
const glide_ms = 700.0

pub table Pace | label: Str | beat_ms: F64 {
  slow         | "Slow"     | 150.0
  steady       | "Steady"   | 50.0
  quick        | "Quick"    | 20.0
}

pub Pace is Json

pub var zoom = Zoom()

live saved_pace = storage.slot("pace", Pace.steady)
pub live pace = @saved_pace.value

// The campers have been at it for a while, so their lights are out of step.
var beats_passed = 5000.0

live time = @beats_passed.to_int_clamped(0, 1 << 50)

live signals =
  Map.of(game.tents.filter_map(tent => (tent.name, signal_for(try tent.message))), entry => entry)

pub live are_raised = @zoom.scale >= aim.reading_scale

pub live held =
  game.tents.first_where(tent => aim.is_in_ring(tent.site, @zoom.scale, @zoom.x, @zoom.y))

// A misted tent has no signal, and stays dark.
pub fn beat_of(name: Name) -> Beat {
  if @signals.get(name) is some(light) { light.at(@time) } else { Beat {} }
}

pub fn set_pace(chosen: Pace) { @saved_pace.set(chosen) }

task keep_watch {
  var last_frame = await Window.next_frame()
  loop {
    now = await Window.next_frame()
    before = copy @time

    // A hidden tab gets no frames, and nobody is watching it, so a long gap counts as a short one.
    @beats_passed += min(now - last_frame, 250.0) / @pace.beat_ms
    last_frame = now
    tent = @held else continue
    if game.is_unread(tent) { game.watch(tent.name, @signals[tent.name], before, @time) }
  }
}

pub fn look_at(tent: SeenTent) {
  glide_to(
    Zoom(
      scale: close_scale,
      x: F64(tent.site.x) / F64(valley_width),
      y: F64(tent.site.y) / F64(valley_height),
    )
  )
}

// The first light to the east that's still to be read, or else the first of all. The tents are in
// alphabetical order, which is also from west to east.
pub live next_light = {
  others = game.unread.filter(tent => tent != @held)
  others.first_where(tent => @held is some(current) and tent.site.x >= current.site.x)
    else others.first()
}

// A night begins and ends with the whole valley in view.
task lower {
  restart on game.night, game.is_solved

  if @zoom != Zoom() { glide_to(Zoom()) }
}

action glide_to(goal: Zoom) {
  restart if running

  if Window.matches_media("(prefers-reduced-motion: reduce)") {
    @zoom = goal
    return
  }

  start = copy @zoom
  var expected = start, progress = 0.0
  started_at = await Window.next_frame()
  while progress < 1.0 {
    progress = min((await Window.next_frame() - started_at) / glide_ms, 1.0)

    // The player's own hand wins over a glide.
    if @zoom != expected { return }
    expected = between(start, goal, progress * progress * (3.0 - 2.0 * progress))
    @zoom = expected
  }
}

// It's the width of the view that changes evenly, which keeps the view inside the valley on the
// way.
fn between(from: Zoom, to: Zoom, share: F64) -> Zoom {
  Zoom(
    scale: 1.0 / ((1.0 - share) / from.scale + share / to.scale),
    x: from.x * (1.0 - share) + to.x * share,
    y: from.y * (1.0 - share) + to.y * share,
  )
}

pub view Lenses(children: view()) {
  <zoomable.Zoomable label="The valley" zoom={edit @zoom} most={12.0} fills wheel_zooms>
    children()
  </zoomable.Zoomable>
}
