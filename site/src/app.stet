import widgets/tooltips
import ./stage/stage { Stage }
import ./timeline/timeline { Timeline }
import ./toolbar { Toolbar }

view Page() {
  <div class="app">
    <Toolbar/>
    <main>
      <Stage/>
      <Timeline/>
    </main>
    <tooltips.Tooltips/>
  </div>
}
