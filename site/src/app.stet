import site
import widgets/dialog
import widgets/toasts
import widgets/tooltips
import ./commands
import ./toolbar { Toolbar }
import ./workspace { Workspace }

const config = site.Config { base: "./" }

view Page() {
  <div class="app" on.keydown={commands.press(event)}>
    <Toolbar/>
    <Workspace/>
    <commands.Help/>
    <dialog.ConfirmDialog/>
    <toasts.ToastList/>
    <tooltips.Tooltips/>
  </div>
}
