// What the valley shows once the rumor has been traced.
import ../game
import ../rules/message { spell }
import ./bubble

// Beams of light retrace the rumor's way, one relay after another.
pub view Replay() {
  live origin = game.truth.origin().place
  live speech = bubble.place(@origin, game.tents.map(tent => tent.place))

  for position in 1..game.truth.tents.size {
    from = game.truth.tents[game.truth.tellers[position]].place
    to = game.truth.tents[position].place
    <g class="relay" style.--turn={game.truth.trail(position).size - 1}>
      <path class="halo" pathLength="1" d="M{from.x} {from.y}L{to.x} {to.y}"/>
      <path class="beam" pathLength="1" d="M{from.x} {from.y}L{to.x} {to.y}"/>
    </g>
  }
  <g class="confession" transform="translate({@origin.x} {@origin.y})">
    <path d={@speech.tail}/>
    <rect x={@speech.x} y={@speech.y} width={bubble.width} height={bubble.height} rx="16"/>
    <text x={@speech.x + bubble.width / 2} y={@speech.y + 35}>"It was me!"</text>
  </g>
}

pub view Reveal() {
  <div class="reveal">
    <h2>"{game.truth.origin().name.title()} started it. All they said was"</h2>
    <p>"“{spell(game.truth.origin().message)}”"</p>
  </div>
}
