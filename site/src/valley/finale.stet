// What the valley shows once the rumor has been traced.
import ../rules/message { spell }
import ../rules/rumor { Rumor }
import ./bubble

// Beams of light retrace the rumor's way, one relay after another.
pub view Replay(truth: Rumor) {
  live origin = truth.origin().site
  live speech = bubble.beside(@origin, truth.tents.map(tent => tent.site))

  for position in 1..truth.tents.size {
    from = truth.tents[truth.tellers[position]].site
    to = truth.tents[position].site
    <g class="relay" style.--turn={truth.trail(position).size - 1}>
      <path class="halo" pathLength="1" d="M{from.x} {from.y}L{to.x} {to.y}"/>
      <path class="beam" pathLength="1" d="M{from.x} {from.y}L{to.x} {to.y}"/>
    </g>
  }
  <g class="confession" transform="translate({@origin.x} {@origin.y})">
    <path d={@speech.tail}/>
    <rect x={@speech.x} y={@speech.y} width={bubble.width} height={bubble.height} rx="16"/>
    <text x={@speech.x + bubble.width / 2} y={@speech.y + 35}>"It was me!"</text>
  </g>
}

pub view Reveal(truth: Rumor) {
  <div class="reveal">
    <h2>"{truth.origin().name.title()} started it. All they said was"</h2>
    <p>"“{spell(truth.origin().message)}”"</p>
  </div>
}
