// The keyboard's shortcuts.
import widgets/shortcuts { Command }
import ./game
import ./rules/ropes { Rope }

pub type Shortcut = pull(Rope) | take_back | rehang | peek

// As a constant, these keys would have to be proved well formed for the claims in app.stet.
pub live commands: List<Command<Shortcut>> = [
  Command { id: Shortcut.pull(:sun), label: "Pull Sun", keys: "1" },
  Command { id: Shortcut.pull(:moon), label: "Pull Moon", keys: "2" },
  Command { id: Shortcut.pull(:star), label: "Pull Star", keys: "3" },
  Command { id: Shortcut.peek, label: "Peek", keys: "p" },
  Command { id: Shortcut.take_back, label: "Take back a pull", keys: "backspace" },
  Command { id: Shortcut.rehang, label: "Take back all pulls", keys: "x" },
]

var listener = shortcuts.Listener()

pub fn press(event: KeyEvent) {
  shortcut = @listener.press(event, @commands) else return
  match shortcut {
    :pull(rope) => game.pull(rope)
    :take_back => game.take_back()
    :rehang => game.rehang()
    :peek => game.peek()
  }
}
