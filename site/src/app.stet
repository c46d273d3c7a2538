import widgets/tooltips
import ./stage/stage { Stage }
import ./timeline/transport { Transport }

view Page() {
  <main class="app">
    <Stage/>
    <Transport/>
    <tooltips.Tooltips/>
  </main>
}
