import widgets/toasts
import widgets/tooltips
import ./inspector/inspector { Inspector }
import ./report/report { Report }
import ./stage/stage { Stage }
import ./timeline/timeline { Timeline }
import ./toolbar { Toolbar }

view Page() {
  <div class="app">
    <Toolbar/>
    <main>
      <div class="top"><Stage/><Inspector/></div>
      <Timeline/>
      <aside><Report/></aside>
    </main>
    <toasts.ToastList/>
    <tooltips.Tooltips/>
  </div>
}
