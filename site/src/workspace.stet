// Arranges the page's four panels: in panes on a large window, and otherwise down the page.
import extra/panes { Pane, Panes }
import ./inspector/inspector { Inspector }
import ./report/report { Report }
import ./stage/stage { Stage }
import ./state/entry
import ./timeline/timeline { Timeline }

const large_window = "(min-width: 1180px) and (min-height: 600px)"

const columns = [
  Pane { label: "Editor", least: 760 },
  Pane { label: "Batch", size: 370, least: 320 },
]

var is_large = Window.matches_media(large_window)

task follow_window {
  loop {
    await Window.wait_for(["resize"])
    if @is_large == Window.matches_media(large_window) { continue }

    // The other layout has fields of its own, and one that's removed never reports its entry.
    await entry.finish()
    @is_large = Window.matches_media(large_window)
  }
}

pub view Workspace() {
  if @is_large {
    <main class="large">
      <Panes panes={columns}>
        view pane(index) {
          if index == 0 { <Editor/> } else { <Report/> }
        }
      </Panes>
    </main>
  } else {
    <main class="compact"><Stage/><Timeline/><Inspector/><Report/></main>
  }
}

view Editor() {
  // The timeline starts tall enough for the example, unless that would squeeze the kiosks.
  var timeline_height = min(362, Window.size().1 * 47 / 100)

  <Panes
    panes={[
      Pane { label: "Kiosks", least: 240 },
      Pane { label: "Timeline", size: @timeline_height, least: 130 },
    ]}
    is_stacked={true}
  >
    view pane(index) {
      if index == 0 { <div class="top"><Stage/><Inspector/></div> } else { <Timeline/> }
    }
  </Panes>
}
