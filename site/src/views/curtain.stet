// The curtain, and the tear through which one peg can be seen.
import ../rules/masks { Mask }
import ../rules/shuffle { Peg }
import ./faces { Face }
import ./scenery { mask_height, peg_x }

// How long the curtain takes to rise. The page gives this to the styles as `--curtain-time`.
pub const curtain_time = 1.5s

const ragged_edge = "M2-100L15-76 33-68 38-50 54-36 50-14 57 6 44 26 40 48 20 58 12 74-3 88-12 66-32 54-36 34-53 14-50-8-57-30-41-46-35-66-14-76Z"

pub view Curtain(is_down: Bool, tear: Peg, glimpse: Mask?) {
  <g class="curtain" class.raised={not is_down}>
    <rect width="840" height="270" fill="url(#velvet)"/>
    <rect width="840" height="270" fill="url(#gloom)"/>
    <path class="fringe" d="M0 262H840"/>
    <g transform="translate({peg_x(tear)} {mask_height - 4})"><Tear glimpse={glimpse}/></g>
  </g>
}

view Tear(glimpse: Mask?) {
  <clipPath id="ragged-edge"><path d={ragged_edge}/></clipPath>
  <g
    id="tear"
    class="tear"
    class.open={glimpse is not none}
    role="img"
    aria-label="Through the tear: {glimpse?.label else "darkness"}"
  >
    if glimpse is not none {
      <ellipse class="glimpse" rx="130" ry="140" fill="url(#glow)"/>
    }
    <path class="hole" d={ragged_edge}/>
    if glimpse is some(mask) {
      <g class="glimpse" clip-path="url(#ragged-edge)">
        <g transform="translate(0 4) scale(0.86)"><Face mask={mask}/></g>
      </g>
    }
    <path class="frayed" d={ragged_edge}/>
  </g>
}
