import site
import widgets/toasts
import widgets/tooltips
import ./toolbar { Toolbar }
import ./workspace { Workspace }

const config = site.Config { base: "./" }

view Page() {
  <div class="app">
    <Toolbar/>
    <Workspace/>
    <toasts.ToastList/>
    <tooltips.Tooltips/>
  </div>
}
