// The keyboard shortcuts, and the help sheet that lists them.
import widgets/dialog
import widgets/shortcuts { Command }
import ./state/document
import ./state/playback
import ./state/trials

type Action = play | restart | earlier | later | new_batch | undo | redo | help

const step = 10

live commands = [
  Command { id: Action.play, label: "Play or pause", keys: "p" },
  Command { id: Action.restart, label: "Play from the start", keys: "r" },
  Command { id: Action.earlier, label: "Back {step} ms", keys: "," },
  Command { id: Action.later, label: "Forward {step} ms", keys: "." },
  Command { id: Action.new_batch, label: "New batch", keys: "n" },
  Command { id: Action.undo, label: "Undo", keys: "mod+z" },
  Command { id: Action.redo, label: "Redo", keys: "mod+shift+z" },
  Command { id: Action.help, label: "Help", keys: "?" },
]

var listener = shortcuts.Listener()
var shows_help = false

pub fn open_help() { @shows_help = true }

pub fn press(key: KeyEvent) {
  chosen = @listener.press(key, @commands) else return
  match chosen {
    :play => playback.toggle()
    :restart => playback.restart()
    :earlier => playback.seek(max(0, playback.time - step))
    :later => playback.seek(playback.time + step)
    :new_batch => trials.make_up_more()
    :undo => document.step_back()
    :redo => document.step_forward()
    :help => open_help()
  }
}

pub view Help() {
  if @shows_help {
    <dialog.Dialog class="help" aria-label="How it works" on.close={@shows_help = false}>
      <div class="stack">
        <h2>"How it works"</h2>
        <ol>
          <li>
            <b>"Lay out the blocks. "</b>
            "Add them under the timeline, and drag their grips to reorder them. Click a name to give it a placeholder, or to have it appear with the block above."
          </li>
          <li>
            <b>"Draw the requests. "</b>
            "Drag along the empty track, and then click the hollow dots to choose the blocks that wait."
          </li>
          <li>
            <b>"Drag a response. "</b>
            "The middle kiosk replays your run, between the fastest and the slowest. Timeouts, bars and taps can be dragged too."
          </li>
          <li>
            <b>"Let passengers vary. "</b>
            "A button's switch tries every tap from the earliest to the latest. Its track marks those that miss, and the batch counts them."
          </li>
          <li>
            <b>"Clear the batch. "</b>
            "Each tile is a run with made-up delays. Click one to watch it, or take the fix beside a problem. A cross marks a run that ends in an error."
          </li>
        </ol>
        <shortcuts.Sheet commands={@commands}/>
        <button class="primary" on.click={@shows_help = false}>"Got it"</button>
      </div>
    </dialog.Dialog>
  }
}
