// Each rope has a shape as well as a color.
import ../rules/ropes { Rope }

// An outline round the origin, 24 across.
pub table outline(rope: Rope) -> Str {
  :sun  => "M-6 0a6 6 0 1 0 12 0 6 6 0 1 0-12 0M-2-8L0-12 2-8ZM-2 8L0 12 2 8ZM-8-2L-12 0-8 2ZM8-2L12 0 8 2ZM4-7L8.5-8.5 7-4ZM-4-7L-8.5-8.5-7-4ZM4 7L8.5 8.5 7 4ZM-4 7L-8.5 8.5-7 4Z"
  :moon => "M1-10A10 10 0 1 0 10 3A8 8 0 0 1 1-10Z"
  :star => "M0-11L3-3.5 11-3 5 2.5 7 10 0 6-7 10-5 2.5-11-3-3-3.5Z"
}

pub view Emblem(rope: Rope) {
  <svg class="emblem rope-{rope.name}" viewBox="-12 -12 24 24" aria-hidden="true">
    <path d={outline(rope)}/>
  </svg>
}
