import widgets/tooltips
import ./inspector/inspector { Inspector }
import ./stage/stage { Stage }
import ./timeline/timeline { Timeline }
import ./toolbar { Toolbar }

view Page() {
  <div class="app">
    <Toolbar/>
    <main>
      <div class="top"><Stage/><Inspector/></div>
      <Timeline/>
    </main>
    <tooltips.Tooltips/>
  </div>
}
