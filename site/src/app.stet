import widgets/tooltips
import ./stage/stage { Stage }
import ./timeline/timeline { Timeline }

view Page() {
  <main class="app">
    <Stage/>
    <Timeline/>
    <tooltips.Tooltips/>
  </main>
}
