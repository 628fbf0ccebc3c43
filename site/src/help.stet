// The instructions, and the keyboard shortcuts that they list.
import widgets/dialog
import widgets/shortcuts { Command }
import ./game
import ./hands
import ./needles { Kind }
import ./play
import ./tools { Tool }

type Shortcut = choose(Tool) | roll | undo | call_off_move | help

const commands: List<Command<Shortcut>> = [
  Command { id: Shortcut.choose(:split), label: "Take up Split", keys: "1" },
  Command { id: Shortcut.choose(:twist), label: "Take up Twist", keys: "2" },
  Command { id: Shortcut.choose(:trim), label: "Take up Trim", keys: "3" },
  Command { id: Shortcut.call_off_move, label: "Call off a cut or a twist", keys: "escape" },
  Command { id: Shortcut.undo, label: "Undo a move", keys: "mod+z" },
  Command { id: Shortcut.roll, label: "Roll the thread or the splice", keys: "r" },
  Command { id: Shortcut.help, label: "Show this page", keys: "?" },
]

var listener = shortcuts.Listener()
var is_open = false

pub fn open() { @is_open = true }

pub fn hear_key(event: KeyEvent) {
  shortcut = @listener.press(event, commands) else return
  match shortcut {
    :choose(tool) => hands.choose(tool)
    :call_off_move => hands.call_off_move()
    :undo => play.take_back()
    :roll => play.roll()
    :help => open()
  }
}

pub view Help() {
  if @is_open {
    <dialog.Dialog class="help" aria-label="Instructions" on.close={@is_open = false}>
      <h2 tabindex="-1" autofocus>"How to thread a needle"</h2>
      <p>
        "The giant has {game.starting_strands} lengths of ship's rope to last {Kind.all.size} needles. "
        "Each strand is a die, so a d20 rolls 1 to 20. "
        "Land the thread's total inside a needle's eye, and you earn its coins."
      </p>
      <dl class="moves">
        <dt>"Pick"</dt>
        <dd>"Press a die to put it in the thread, or take it out. Only red dice are rolled."</dd>
        <dt>"Split"</dt>
        <dd>
          "A d20 can become a d8 and a d12, whose totals bunch toward the middle. "
          "Each needle that's offered brings {game.splits_per_needle} splits, and you can save them up."
        </dd>
        <dt>"Twist"</dt>
        <dd>"Two d6s become a d12, which helps when your last scraps barely reach the eye."</dd>
        <dt>"Trim"</dt>
        <dd>"Shorten a strand without using a split. What you cut off is lost."</dd>
        <dt>"Reset"</dt>
        <dd>
          "Reset rope puts your strands, picks and splits back as they were when this needle came up, "
          "and Undo takes that back. During a splice, it goes back only as far as the first roll."
        </dd>
        <dt>"Roll"</dt>
        <dd>
          "Rolled strands are used up, hit or miss. The last needles pay the most, "
          "and one that your rope can't reach isn't offered. So skimp early, or pass."
        </dd>
        <dt>"Splice"</dt>
        <dd>
          "If a roll falls short and your rope could close the gap, you may roll one more strand and add its face. "
          "A total in the eye then pays half, rounded down, and there's no second splice. "
          "Or let it go, and keep the rope."
        </dd>
      </dl>
      <details>
        <summary>"Keys"</summary>
        <p>"Tab to a rope, move the cut with ← and →, and press Enter."</p>
        <p>"In the chart, ← and → show how many rolls give each total."</p>
        <shortcuts.Sheet commands={commands}/>
      </details>
      <button class="primary big" on.click={@is_open = false}>"To work"</button>
    </dialog.Dialog>
  }
}
