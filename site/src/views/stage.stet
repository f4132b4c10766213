// The stage: the masks, the curtain that hides them, and the row that the audience asks for.
import ../effects
import ../game
import ../rules/masks { Mask, Row }
import ../rules/shuffle { pegs }
import ./curtain { Curtain }
import ./faces { Face }
import ./ovation { Ovation }
import ./scenery { Apron, Backdrop, Paints, Proscenium, mask_height, peg_x }

pub view Stage() {
  live is_curtain_down = game.show.phase == :backstage
  live row = effects.row_on_stage(game.show)

  <svg class="stage" viewBox="0 0 840 372" role="group" aria-label="The stage">
    <Paints/>
    <Backdrop/>
    <g class.covered={@is_curtain_down}><HangingMasks row={@row}/></g>
    <Curtain is_down={@is_curtain_down} tear={game.show.tear()} glimpse={effects.glimpse}/>
    <Proscenium tear={game.show.tear()}/>
    <Apron/>
    <Request request={game.show.request()} pulls={game.show.act.pulls}/>
    if game.show.phase == :over {
      <Marks row={@row} request={game.show.request()}/>
    }
    if game.show.is_triumph() and not game.is_practice { <Ovation/> }
  </svg>
}

fn names(row: Row) -> Text { row.masks.map(mask => mask.label).join(", ") }

// The masks are always listed in one order, so that each keeps its element and can slide.
view HangingMasks(row: Row) {
  <g id="on-stage" role="img" aria-label="On stage: {names(row)}">
    for mask in Mask.all {
      peg = row.masks.find(mask) else panic("every mask is on a peg")
      <g class="hanger" style.translate="{peg_x(peg)}px 92px">
        <g class="sway" style.animation-delay="{-700 * mask.home}ms">
          <path class="string" d="M0 0V44"/>
          <g transform="translate(0 {mask_height - 92}) scale(0.86)"><Face mask={mask}/></g>
        </g>
        <text class="name" y="150">{mask.label}</text>
      </g>
    }
  </g>
}

view Request(request: Row, pulls: Int) {
  <text class="caption" x="420" y="285">"The audience asks for this row, {pulls} pulls away"</text>
  <g id="request" role="img" aria-label="Requested: {names(request)}">
    for peg in pegs {
      <g transform="translate({peg_x(peg)} 335) scale(0.5)"><Face mask={request.masks[peg]}/></g>
    }
  </g>
}

view Marks(row: Row, request: Row) {
  for peg in pegs {
    is_right = row.masks[peg] == request.masks[peg]
    <text class="mark" class.right={is_right} x={peg_x(peg) + 36} y="362">
      if is_right { "✓" } else { "✗" }
    </text>
  }
}
