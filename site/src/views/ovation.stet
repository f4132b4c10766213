// The roses that the audience throws, and the laurel that it saves for the best.

const rose_count = 20

pub view Ovation() {
  <g id="ovation" aria-hidden="true">
    for n in 0..rose_count {
      // Multiples of a few primes scatter the roses well enough.
      <g transform="translate({50 + n * 457 % 740} {256 + n * 7 % 9})">
        <g
          class="thrown"
          style.rotate="{60 + n * 37 % 60 + n % 2 * 180}deg"
          style.animation-delay="{1100 + n * 70}ms"
        >
          <LooseRose/>
        </g>
      </g>
    }
  </g>
}

pub view Rose(...svg) {
  <svg viewBox="-10 -18 20 36" ...>
    <LooseRose/>
  </svg>
}

// A rose that's drawn round the origin, for use inside another drawing.
view LooseRose() {
  <path class="stem" d="M0-5Q2 6-1 17M1 8Q8 7 8 0Q2 1 1 8M0 11Q-7 10-7 4Q-1 5 0 11"/>
  <path class="bloom" d="M-7-15Q0-20 7-15Q9-3 0-3T-7-15M-7-15Q3-13 3-4M7-15Q2-14 0-11"/>
}

pub view Laurel(...svg) {
  <svg viewBox="-18 -18 36 36" ...>
    for side in [1, -1] {
      <g transform="scale({side} 1)">
        <path class="bough" d="M3 16Q0 13-3 12.2A12.5 12.5 0 0 1-8-9.6"/>
        for pair in 0..5 {
          <path
            class="leaves"
            transform="rotate({18 + pair * 27}) translate(0 12.5)"
            d="M0 0Q-2 5-8 4Q-6-1 0 0Q-1-5-6-5.5Q-6-1 0 0"
          />
        }
      </g>
    }
  </svg>
}
