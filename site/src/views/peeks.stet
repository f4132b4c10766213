// Every peek that has been paid for, and how it stands with the notes.
import icons { Icon }
import ../game
import ../rules/notes { Peek, Standing }
import ../words
import ./emblems { Emblem }
import ./faces { Face }

pub view Peeks() {
  <section class="panel peeks">
    <header>
      <h2>"Your peeks"</h2>
      if game.show.peeks.any(peek => game.show.can_chain(peek.pulls)) {
        <p>"Press one to chain its pulls on."</p>
      }
    </header>
    if game.show.peeks.is_empty() {
      <p class="none">"What you see through the tear is written down here."</p>
    } else {
      <ol reversed>
        for at, peek in reverse game.show.peeks key at {
          <li><Entry number={at + 1} peek={peek}/></li>
        }
      </ol>
    }
  </section>
}

// In a narrow window the list is far from the notes, so they carry a copy of its first line.
pub view LatestPeek() {
  peek = game.show.peeks.last() else return
  number = game.show.peeks.size

  <div id="latest" role="img" aria-label="Latest: {describe(number, peek)}">
    <small class="title">"Peek"</small>
    <Sighting number={number} peek={peek}/>
  </div>
}

view Entry(number: Int, peek: Peek) {
  <button
    class="plain"
    aria-label={describe(number, peek)}
    data-tip={explain(judge(peek))}
    aria-disabled={not game.show.can_chain(peek.pulls)}
    on.click={game.chain(peek.pulls)}
  >
    <Sighting number={number} peek={peek}/>
  </button>
}

view Sighting(number: Int, peek: Peek) {
  <small>"{number}"</small>
  <span class="ropes">
    for at, rope in peek.pulls key at { <Emblem rope={rope}/> }
  </span>
  <svg class="seen" viewBox="-60 -78 120 136" aria-hidden="true"><Face mask={peek.mask}/></svg>
  <span class="journey mask-{peek.mask.name}">"{peek.mask.home + 1} → {game.show.tear() + 1}"</span>
  match judge(peek) {
    :agrees => <span class="standing agrees"><Icon name={icons.check}/>"noted"</span>
    :conflicts => <span class="standing conflicts"><Icon name={icons.x}/>"clash"</span>
    :reveals(_) => <span class="standing reveals"><Icon name={icons.lightbulb}/>"clue"</span>
    :unexplained => <span class="standing"><Icon name={icons.hourglass}/>"later"</span>
  }
}

fn judge(peek: Peek) -> Standing { game.show.notes.judge(peek, game.show.tear()) }

fn describe(number: Int, peek: Peek) -> Text {
  "Peek {number}: {words.pulls(peek.pulls)} showed {peek.mask.label}. {explain(judge(peek))}"
}

table explain(standing: Standing) -> Str {
  :agrees      => "Your threads explain it."
  :conflicts   => "One of your threads must be wrong."
  :reveals(_)  => "It gives away a thread that you haven't tied."
  :unexplained => "Two or more steps of its path have no thread yet."
}
