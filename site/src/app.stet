import site
import widgets/dialog
import widgets/toasts
import widgets/tooltips
import ./commands
import ./state/document
import ./state/saving
import ./toolbar { Toolbar }
import ./workspace { Workspace }

const config = site.Config { base: "./" }

// Nothing goes around the guard in state/saving.stet.
claim never uses saving.overwrite except [saving.save, document.open]
claim before document.open(screen, _) { saving.make_way_for(screen, _) returned true }

view Page() {
  <div class="app" on.keydown={commands.press(event)}>
    <Toolbar/>
    <Workspace/>
    <commands.Help/>
    <dialog.ConfirmDialog/>
    <toasts.ToastList/>
    <tooltips.Tooltips/>
  </div>
}
