// One game, from the opening row to the raising of the curtain.
import json { Json }
import ./acts { Act, tag_on }
import ./deal { Night, deal }
import ./deduce { only_candidate }
import ./masks { Mask, Row }
import ./notes { Notes, Peek, Thread }
import ./puzzle { Puzzle }
import ./ropes { Cue, Rope, max_pulls }
import ./shuffle { Peg, Shuffle, pegs }
import ./sketch { Sketch }

// The curtain is down only while the player is backstage.
pub type Phase = opening | backstage | over

pub type Prompter = unasked | speaking | hushed

pub type PeekRefusal = show_is_over | nothing_pulled | already_seen(Mask) | no_coins

// What a player can do without ending the night.
pub type Move =
  | chain(List<Rope>)
  | take_back
  | rehang
  | peek
  | tie(Thread)
  | cut(rope: Rope, from: Peg)
  | tie_the_rest(Rope)
  | toggle_prompter

// A player gives up a thread by cutting it, or by tying another to one of its ends.
spec fn Move.gives_up(self, thread: Thread) -> Bool {
  match self {
    :cut(rope, from) => rope == thread.rope and from == thread.from
    :tie(new) => new.rope == thread.rope and (new.from == thread.from or new.to == thread.to)
    else => false
  }
}

pub type Show {
  pub readonly act: Act,
  pub readonly night: Night,
  pub readonly coins: Int,
  pub readonly phase: Phase = :opening,
  pub readonly cue: Cue = [],
  pub readonly peeks: List<Peek> = [],
  pub readonly notes: Notes = Notes {},
  pub readonly prompter: Prompter,
  puzzle: Puzzle,
}
  // Each peek cost one coin, and nothing else costs any.
  claim @coins >= 0 and @coins == @act.purse - @peeks.size
  // The tear never lies.
  claim every peek in @peeks { peek.mask == @puzzle.mask_at_tear(peek.pulls) }
  // The first pull drops the curtain.
  claim if @phase == :opening { @cue.is_empty() and @peeks.is_empty() }
  claim every method { @continues(old self) }

pub Show is Json

// What stays true from one moment of a night to any later one.
pub spec fn Show.continues(self, earlier: Show) -> Bool {
  is_same_night = @act == earlier.act and @night == earlier.night
  has_same_puzzle = identical(@puzzle, earlier.puzzle)
  keeps_peeks = @peeks.size >= earlier.peeks.size and @peeks[..earlier.peeks.size] == earlier.peeks
  remembers_help = earlier.prompter == :unasked or @prompter != :unasked
  stays_over = earlier.phase != :over or identical(self, earlier)
  stays_begun = earlier.phase == :opening or @phase != :opening
  is_same_night
    and has_same_puzzle
    and keeps_peeks
    and remembers_help
    and stays_over
    and stays_begun
}

pub fn Show.new(act: Act, night: Night) -> Show {
  claim result.act == act and result.night == night and result.phase == :opening
  claim identical(result.puzzle, deal(act, night))
  claim result.cue.is_empty() and result.peeks.is_empty() and result.notes == Notes {}
  claim act == :rehearsal or result.prompter == :unasked

  opening(act, night, deal(act, night))
}

// A new playing of this night. It isn't dealt again, since a save's puzzle may not be the deal's.
pub fn Show.as_dealt(self) -> Show {
  claim result.restarts(self)
  claim if identical(@puzzle, deal(@act, @night)) { identical(result, Show(@act, @night)) }

  opening(@act, @night, @puzzle)
}

// It has the same night and puzzle, and nothing that the player did.
pub spec fn Show.restarts(self, earlier: Show) -> Bool {
  is_same_night = @act == earlier.act and @night == earlier.night
  is_untouched = @phase == :opening and @cue.is_empty() and @peeks.is_empty() and @notes == Notes {}
  is_same_night
    and identical(@puzzle, earlier.puzzle)
    and is_untouched
    and @coins == @act.purse
    and @prompter == if @act == :rehearsal { :speaking } else { :unasked }
}

fn opening(act: Act, night: Night, take puzzle: Puzzle) -> Show {
  prompter: Prompter = if act.is_tutorial() { :speaking } else { :unasked }
  Show { act, night, coins: act.purse, prompter, puzzle }
}

pub fn Show.tear(self) -> Peg { @puzzle.tear }

pub fn Show.request(self) -> Row { @puzzle.request }

// Whether the player has begun this night, by a pull or a thread, and not yet ended it.
pub fn Show.is_unfinished(self) -> Bool {
  @phase == :backstage or (@phase == :opening and @notes != Notes {})
}

// This is the way to the ropes' secret. The limits in package.stet close the others.
pub fn Show.revealed(self) -> Puzzle? {
  claim (result is none) == (@phase != :over)
  claim if result is some(puzzle) { identical(puzzle, @puzzle) }

  if @phase == :over { @puzzle } else { none }
}

// This is the only way to make a move. It returns the mask that was seen, if it paid for a peek.
pub fn Show.play(edit self, move: Move) -> Mask? {
  claim (@phase == :over) == (old @phase == :over)
  claim @coins == old @coins - if result is none { 0 } else { 1 }
  claim (result is not none) == (move is :peek and old @peek_refusal() is none)
  claim if result is some(mask) {
    mask == @puzzle.rigging.row_after(old @cue).masks[@puzzle.tear]
  }

  claim if @phase != :over {
    match move {
      :chain(pulls) => @cue
        == if old @cue.size + pulls.size <= 8 { old @cue + pulls } else { old @cue }
      :take_back => @cue == (old @cue)[..max(old @cue.size - 1, 0)]
      :rehang => @cue.is_empty()
      :tie(thread) => @notes.sketch(thread.rope).target(thread.from) == thread.to
        and @notes.differ_only_on(thread.rope, old @notes)
      :cut(rope, from) =>
        @notes.sketch(rope).target(from) is none and @notes.differ_only_on(rope, old @notes)
      :tie_the_rest(rope) => @notes.differ_only_on(rope, old @notes)
      :peek => result is not none or identical(self, old self)
      :toggle_prompter => (@prompter == :speaking) != (old @prompter == :speaking)
    }
  }

  // No move costs the player a rose, a pull or a thread that they didn't ask it to.
  claim move is :toggle_prompter or @prompter == old @prompter
  claim move is :chain(_) | :take_back | :rehang | :peek or @cue == old @cue
  claim move is :tie(_) | :cut(_, _) | :tie_the_rest(_) or identical(@notes, old @notes)
  claim every thread: Thread {
    not (old @notes).has(thread) or @notes.has(thread) or move.gives_up(thread)
  }

  match move {
    :chain(pulls) => @chain(pulls)
    :take_back => @take_back()
    :rehang => @rewind(0)
    :peek => return @peek()
    :tie(thread) => @tie(thread)
    :cut(rope, from) => @cut(rope, from)
    :tie_the_rest(rope) => @tie_the_rest(rope)
    :toggle_prompter => @toggle_prompter()
  }

  none
}

pub fn Show.can_pull(self) -> Bool { @phase != :over and @cue.size < max_pulls }

pub fn Show.can_chain(self, pulls: [Rope]) -> Bool {
  @phase != :over and @cue.size + pulls.size <= max_pulls
}

fn Show.pull(edit self, rope: Rope) {
  claim if old @phase != :over and old @cue.size < 8 {
    @cue == old @cue + [rope] and identical(self, Show { ..old self, cue: @cue, phase: :backstage })
  } else {
    identical(self, old self)
  }

  if not @can_pull() { return }
  @phase = :backstage
  @cue.push(rope)
}

// Makes all of these pulls, or none if they wouldn't fit.
fn Show.chain(edit self, pulls: [Rope]) {
  claim if (old self).can_chain(pulls) {
    @cue == old @cue + pulls
  } else {
    identical(self, old self)
  }

  claim (@phase == :over) == (old @phase == :over) and @coins == old @coins

  if not @can_chain(pulls) { return }
  for rope in pulls { @pull(rope) }
}

// Takes back all but the first `count` pulls.
fn Show.rewind(edit self, count: Size) {
  claim identical(self, Show { ..old self, cue: @cue })
  claim if @phase != :over { @cue == (old @cue)[..min(count, old @cue.size)] }

  if @phase != :over { @cue.truncate(count) }
}

fn Show.take_back(edit self) {
  claim identical(self, Show { ..old self, cue: @cue })
  claim if @phase != :over and (old @cue).last() is some(rope) { @cue + [rope] == old @cue }

  @rewind(max(@cue.size - 1, 0))
}

// A peek after no pulls, or after the same ones again, is refused, so that a slip costs no coin.
pub fn Show.peek_refusal(self) -> PeekRefusal? {
  spec is_new = not @cue.is_empty() and every peek in @peeks { peek.pulls != @cue }
  claim (result is none) == (@phase != :over and @coins > 0 and is_new)

  if @phase == :over { return :show_is_over }
  if @cue.is_empty() { return :nothing_pulled }
  if @peeks.first_where(peek => peek.pulls == @cue) is some(earlier) {
    return :already_seen(earlier.mask)
  }

  if @coins == 0 { :no_coins } else { none }
}

// Pays to see the mask at the tear. The masks are then rehung in the opening row.
fn Show.peek(edit self) -> Mask? {
  claim (result is none) == (old @peek_refusal() is not none)
  claim if result is none { identical(self, old self) }
  claim if result is some(mask) {
    mask == @puzzle.rigging.row_after(old @cue).masks[@puzzle.tear] and @coins == old @coins - 1
  }

  claim if result is some(mask) {
    @peeks == old @peeks + [Peek { pulls: old @cue, mask }] and @cue.is_empty()
  }

  claim @phase == old @phase and identical(@notes, old @notes)

  if @peek_refusal() is not none { return none }
  mask = @puzzle.mask_at_tear(@cue)
  @peeks.push(Peek { pulls: @cue, mask })
  @coins -= 1
  @cue = []
  mask
}

fn Show.tie(edit self, thread: Thread) {
  claim identical(self, Show { ..old self, notes: @notes })

  if @phase != :over { @notes.tie(thread) }
}

fn Show.cut(edit self, rope: Rope, from: Peg) {
  claim identical(self, Show { ..old self, notes: @notes })

  if @phase != :over { @notes.sketches[Int(rope)].cut(from) }
}

// The one way to finish a rope's unfinished sketch, if its tag leaves no other. This goes by the
// player's threads, so it's wrong if they are.
pub fn Show.forced_finish(self, rope: Rope) -> Shuffle? {
  if @phase == :over or @notes.sketch(rope).is_complete() { return none }
  only_candidate(@notes.sketch(rope), tag_on(@act, rope))
}

fn Show.tie_the_rest(edit self, rope: Rope) {
  claim identical(self, Show { ..old self, notes: @notes })

  if @forced_finish(rope) is some(shuffle) {
    @notes.sketches[Int(rope)] = Sketch.of_shuffle(shuffle)
  }
}

// How many masks the notes expect to be where they're asked for.
pub fn Show.expected_matches(self) -> Int {
  pegs.count(peg => @notes.forecast(peg, @cue) == @puzzle.request.masks[peg])
}

fn Show.toggle_prompter(edit self) {
  claim identical(self, Show { ..old self, prompter: @prompter })

  if @phase != :over {
    @prompter = if @prompter == :speaking { :hushed } else { :speaking }
  }
}

pub fn Show.raise_curtain(edit self) {
  claim identical(self, Show { ..old self, phase: :over })

  @phase = :over
}

// The row that the curtain rose on, if it has.
pub fn Show.final_row(self) -> Row? { @revealed()?.rigging.row_after(@cue) }

pub fn Show.is_triumph(self) -> Bool {
  claim result == (@phase == :over and @puzzle.rigging.row_after(@cue) == @puzzle.request)

  @final_row() == @puzzle.request
}

// The two differ at most in what the ropes do.
pub spec fn Show.looks_like(self, other: Show) -> Bool {
  identical(
    (@act, @night, @phase, @cue, @peeks, @notes, @prompter, @puzzle.tear, @puzzle.request),
    (
      other.act,
      other.night,
      other.phase,
      other.cue,
      other.peeks,
      other.notes,
      other.prompter,
      other.puzzle.tear,
      other.puzzle.request,
    ),
  )
}

// Until the curtain is raised, nothing that can be asked for free depends on what the ropes do.
pub proof fn show_keeps_the_secret(a: Show, b: Show, rope: Rope, pulls: [Rope]) {
  require a.looks_like(b) and a.phase != :over
  claim a.revealed() is none and a.final_row() is none and not a.is_triumph()
  claim a.tear() == b.tear() and a.request() == b.request() and a.coins == b.coins
  claim a.can_pull() == b.can_pull() and a.can_chain(pulls) == b.can_chain(pulls)
  claim a.peek_refusal() == b.peek_refusal() and a.is_unfinished() == b.is_unfinished()
  claim a.expected_matches() == b.expected_matches()
  claim a.forced_finish(rope) == b.forced_finish(rope)
  claim a.as_dealt().looks_like(b.as_dealt())
}
