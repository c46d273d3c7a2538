// The bar along the top of the page.
import icons { Icon }
import ./commands
import ./screens { ScreenButtons }
import ./state/document
import ./state/history
import ./state/saving

pub view Toolbar() {
  <header class="dark">
    <span class="logo"><Icon name={icons.loader_circle}/></span>
    <h1>"Kiosk Waiting Screen Timeline"</h1>
    <p>"Find the flicker and the moving buttons before a passenger does."</p>
    <div class="row end">
      <ScreenButtons/>
      <button
        class="ghost icon"
        aria-label="Undo"
        data-tip="Undo"
        disabled={not history.can_undo}
        on.click={document.step_back()}
      >
        <Icon name={icons.undo_2}/>
      </button>
      <button
        class="ghost icon"
        aria-label="Redo"
        data-tip="Redo"
        disabled={not history.can_redo}
        on.click={document.step_forward()}
      >
        <Icon name={icons.redo_2}/>
      </button>
      <button
        class="ghost icon"
        aria-label="Help"
        data-tip="How it works"
        on.click={commands.open_help()}
      >
        <Icon name={icons.circle_question_mark}/>
      </button>
    </div>
  </header>
  if saving.is_withheld {
    <p class="alert warning unsaved" role="alert">
      "This tab's changes weren't saved, because another tab has saved a screen that this browser can't also keep. To keep them in a file, choose Export."
    </p>
  }
  if saving.is_unreadable {
    <p class="alert warning" role="alert">
      "The screen saved in this browser couldn't be read, so this is the example."
    </p>
  }
}
