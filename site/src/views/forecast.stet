// Plays the pulls so far through the player's own notes, as a braid with a strand for each mask.
import ../game
import ../rules/masks { Mask, Row }
import ../rules/notes { Notes }
import ../rules/ropes { Cue, Rope }
import ../rules/shuffle { Peg, peg_count, pegs }
import ../words
import ./backward { Backward }
import ./emblems { Emblem, outline }
import ./faces { Face }
import ./threads { column_x, curve, row_width }

const gutter = 26.0
const braid_top = 52.0
const braid_bottom = 204.0

pub view Forecast() {
  live matches = game.show.expected_matches()

  <section class="panel forecast">
    <header>
      <h2>"By your notes"</h2>
      <p id="matches" class.ready={@matches == peg_count}>
        "{@matches} of {peg_count} in the right place"
      </p>
    </header>
    <svg viewBox="{-gutter} 0 {row_width + gutter} 306" role="group" aria-label="Forecast">
      <Braid notes={game.show.notes} cue={game.show.cue} tear={game.show.tear()}/>
      <Outcome notes={game.show.notes} cue={game.show.cue} request={game.show.request()}/>
    </svg>
    <SpareRopes/>
    <Backward/>
  </section>
}

// On a small screen the stage is a long way off, so the ropes can be pulled from here too.
view SpareRopes() {
  <div class="spare-ropes">
    for rope in Rope.all {
      <button
        aria-label="Try {rope.label}"
        disabled={not game.show.can_pull()}
        on.click={game.pull(rope)}
      >
        <Emblem rope={rope}/>
      </button>
    }
    <button
      disabled={game.show.phase == :over or game.show.cue.is_empty()}
      on.click={game.take_back()}
    >
      "Undo"
    </button>
  </div>
}

view Braid(notes: Notes, cue: Cue, tear: Peg) {
  <g role="img" aria-label="The path of each mask from the opening row">
    for at, rope in cue key at {
      height = (braid_bottom - braid_top) / F64(cue.size)
      top = braid_top + height * F64(at)
      <rect
        class="band"
        x={-gutter}
        y={top + 1.0}
        width={row_width + gutter}
        height={height - 2.0}
        rx="5"
      />
      <path
        class="emblem rope-{rope.name}"
        transform="translate({-gutter / 2.0} {top + height / 2.0}) scale(0.66)"
        d={outline(rope)}
      />
      // The line of sight runs back from the tear, to show which peg a peek would ask about.
      if notes.origin(tear, cue[at + 1..]) is some(to) {
        if notes.sketch(rope).source(to) is some(from) {
          <path class="sight" d={curve(from, top, to, top + height)}/>
        } else {
          <path class="sight" d={curve(to, top + height * 0.7, to, top + height)}/>
          <text class="asking" x={column_x(to)} y={top + height * 0.7 - 3.0}>"?"</text>
        }
      }
      for mask in Mask.all {
        from = notes.carry(mask.home, cue[..at]) else continue
        to = notes.sketch(rope).target(from) else continue
        <path class="strand mask-{mask.name}" d={curve(from, top, to, top + height)}/>
      }
    }
    for mask in Mask.all {
      if cue.is_empty() {
        <path
          class="strand slack mask-{mask.name}"
          d={curve(mask.home, braid_top, mask.home, braid_bottom)}
        />
      }
      <text x={column_x(mask.home)} y="10">"{mask.home + 1}"</text>
      <SmallFace mask={mask} peg={mask.home} y={37}/>
    }
  </g>
}

view Outcome(notes: Notes, cue: Cue, request: Row) {
  live expected = pegs.map(peg => notes.forecast(peg, cue))

  <g id="expected" role="img" aria-label="Expected: {words.partial_row(@expected)}">
    for peg in pegs {
      x = column_x(peg)
      if @expected[peg] == request.masks[peg] {
        <rect class="match" x={x - 19.0} y="203" width="38" height="102" rx="9"/>
      }
      if @expected[peg] is some(mask) {
        <SmallFace mask={mask} peg={peg} y={229}/>
      } else {
        <ellipse class="unknown" cx={x} cy="226" rx="13" ry="17"/>
        <text x={x} y="230">"?"</text>
      }
    }
    <text class="margin" transform="translate(-10 226) rotate(-90)">"NOW"</text>
  </g>
  <g id="asked" aria-hidden="true">
    for peg in pegs {
      <SmallFace mask={request.masks[peg]} peg={peg} y={283}/>
    }
    <text class="margin" transform="translate(-10 281) rotate(-90)">"ASKED"</text>
  </g>
}

view SmallFace(mask: Mask, peg: Peg, y: Int) {
  <g transform="translate({column_x(peg)} {y}) scale(0.31)"><Face mask={mask}/></g>
}
