// The keyboard's shortcuts.
import widgets/shortcuts { Command }
import ./game
import ./rules/ropes { Rope }

pub type Move = pull(Rope) | take_back | rehang | peek

// As a constant, these keys would have to be proved well formed for the claims in app.stet.
pub live commands: List<Command<Move>> = [
  Command { id: Move.pull(:sun), label: "Pull Sun", keys: "1" },
  Command { id: Move.pull(:moon), label: "Pull Moon", keys: "2" },
  Command { id: Move.pull(:star), label: "Pull Star", keys: "3" },
  Command { id: Move.peek, label: "Peek", keys: "p" },
  Command { id: Move.take_back, label: "Take back a pull", keys: "backspace" },
  Command { id: Move.rehang, label: "Take back all pulls", keys: "x" },
]

var listener = shortcuts.Listener()

pub fn press(event: KeyEvent) {
  move = @listener.press(event, @commands) else return
  match move {
    :pull(rope) => game.pull(rope)
    :take_back => game.take_back()
    :rehang => game.rehang()
    :peek => game.peek()
  }
}
