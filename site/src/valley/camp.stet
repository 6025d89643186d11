// A tent, with the camper who holds its flashlight. The light is at the origin.
import ../rules/rumor { Name }
import ../rules/scene { SeenTent }

// Names that are close in the alphabet are neighbors in the valley, so they get hues far apart.
pub fn hue(name: Name) -> Int { (25 + Int(name) * 150) % 360 }

pub view Gradients() {
  <radialGradient id="glow">
    <stop offset="0" stop-color="#fffbe6"/>
    <stop offset="0.2" stop-color="#ffe28a" stop-opacity="0.65"/>
    <stop offset="0.5" stop-color="#ffc94d" stop-opacity="0.16"/>
    <stop offset="1" stop-color="#ffc94d" stop-opacity="0"/>
  </radialGradient>
  <radialGradient id="mist">
    <stop offset="0" stop-color="#d5def2" stop-opacity="0.85"/>
    <stop offset="0.55" stop-color="#bcc9e6" stop-opacity="0.5"/>
    <stop offset="1" stop-color="#bcc9e6" stop-opacity="0"/>
  </radialGradient>
}

pub view Camp(tent: SeenTent, is_lit: Bool, is_read: Bool, is_close: Bool, on.choose) {
  live tint = hue(tent.name)

  <g class="camp" data-tent={tent.name.name} transform="translate({tent.site.x} {tent.site.y})">
    <ellipse fill="url(#glow)" opacity="0.4" cx="-8" cy="16" rx="70" ry="18"/>
    <path class="ropes" d="M-38 -12L-58 17M-19 -15v-4M-38 -12v-4"/>
    <path fill="hsl({@tint} 38% 29%)" d="M-19 -15L-38 -12L-51 14L-34 17Z"/>
    <path fill="hsl({@tint} 50% 47%)" d="M-19 -15L-34 17H-3Z"/>
    <path class="doorway" d="M-19 -7Q-20 8 -26 17H-11Q-17 8 -19 -7Z"/>
    <path class="camper" d="M5 17q-3-6 3-7q-1-9 5-9q7 1 7 16z"/>
    <path class="arm" d="M11 5L5 5L1 1"/>
    <circle class="face" cx="12" cy="-3" r="4"/>
    <path
      fill="hsl({@tint} 55% 52%)"
      d="M7.6 -4.2a4.5 4.8 0 0 1 4-4.2a1.3 1.3 0 1 1 1.4 0a4.5 4.8 0 0 1 3.5 5z"
    />
    <circle class="lens" r="2.2"/>
    if tent.is_misted() {
      <g class="mist" fill="url(#mist)">
        <ellipse cx="-30" cy="10" rx="66" ry="17"/>
        <ellipse cx="14" cy="5" rx="62" ry="20"/>
        <ellipse cx="-8" cy="-12" rx="58" ry="24"/>
      </g>
    } else {
      <g class="light" class.lit={is_lit}>
        <circle fill="url(#glow)" r="30"/>
        <path fill="#fffbe6" d="M0 -13L1.5 -1.5L15 0L1.5 1.5L0 13L-1.5 1.5L-15 0L-1.5 -1.5Z"/>
        <circle fill="#fff" r="3.4"/>
      </g>
    }
    <text class="name" class.read={is_read} class.close={is_close} x="-14" y="24">
      if is_read { "✓ {tent.name.title()}" } else { {tent.name.title()} }
    </text>
    // The keyboard reaches a tent by its pin on the sketch map.
    <circle class="target" role="presentation" cx="-12" cy="8" r="75" on.click={on.choose()}/>
  </g>
}
