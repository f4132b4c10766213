// The parts of the stage that know nothing of the game. The stage is 840 wide and 372 high.
import ../rules/shuffle { Peg, pegs }

pub const mask_height = 170

pub fn peg_x(peg: Peg) -> Int { 102 + 106 * peg }

pub view Paints() {
  <defs>
    <linearGradient id="velvet" x2="53" gradientUnits="userSpaceOnUse" spreadMethod="repeat">
      <stop offset="0" stop-color="#5c0b1c"/>
      <stop offset="0.35" stop-color="#a81c33"/>
      <stop offset="0.55" stop-color="#bd2a3e"/>
      <stop offset="1" stop-color="#5c0b1c"/>
    </linearGradient>
    <linearGradient id="gloom" x2="0" y2="1">
      <stop offset="0.1" stop-color="#14040a" stop-opacity="0.75"/>
      <stop offset="0.65" stop-color="#14040a" stop-opacity="0"/>
    </linearGradient>
    <radialGradient id="glow">
      <stop offset="0" stop-color="#ffdf9a" stop-opacity="0.55"/>
      <stop offset="1" stop-color="#ffdf9a" stop-opacity="0"/>
    </radialGradient>
  </defs>
}

pub view Backdrop() {
  <rect width="840" height="280" fill="#1a1730"/>
  <rect y="86" width="840" height="12" fill="#5d3c26"/>
  for peg in pegs {
    <ellipse cx={peg_x(peg)} cy={mask_height} rx="76" ry="100" fill="url(#glow)" opacity="0.6"/>
    <circle class="brass" cx={peg_x(peg)} cy="92" r="5"/>
  }
}

pub view Proscenium(tear: Peg) {
  <path class="drape" fill="url(#velvet)" d="M0 0H56Q52 130 20 190Q36 230 38 270H0Z"/>
  <path class="drape" fill="url(#velvet)" d="M840 0H784Q788 130 820 190Q804 230 802 270H840Z"/>
  <path class="braid" d="M0 196L22 188M840 196L818 188"/>
  for swag in -1..=7 {
    <g transform="translate({102 + 106 * swag} 0)">
      <path class="swag" d="M-53 0V38Q0 88 53 38V0Z"/>
      <path class="fold" d="M-53 12Q0 50 53 12M-53 25Q0 70 53 25"/>
      <path class="braid" d="M-53 38Q0 88 53 38"/>
    </g>
  }
  <rect class="brass" width="840" height="7"/>
  for peg in pegs {
    <g class="medal" class.torn={peg == tear} transform="translate({peg_x(peg)} 36)">
      <circle r="16"/>
      <text y="7">"{peg + 1}"</text>
    </g>
  }
}

pub view Apron() {
  for lamp in 0..8 {
    <ellipse cx={49 + 106 * lamp} cy="268" rx="62" ry="56" fill="url(#glow)"/>
    <path class="brass" d="M{38 + 106 * lamp} 269a11 9 0 0 1 22 0"/>
  }
  <rect y="268" width="840" height="104" fill="#21111a"/>
  <rect y="268" width="840" height="22" fill="#4b2d1e"/>
  <path class="braid" d="M0 268H840"/>
}
