// The page. It finds a GPU, and then moves the world on and draws it at each frame.
import browser
import gpu
import widgets/dialog
import widgets/shortcuts
import widgets/toasts
import widgets/tooltips
import ./bench
import ./cards
import ./gauges
import ./lab
import ./ledger
import ./notebook
import ./panels
import ./pause_key
import ./picture/landscape
import ./picture/lens
import ./sketch

// Nothing can undo a deletion, so the student is always asked.
claim before notebook.delete(_) { dialog.confirm returned true }

var wide_view: HTMLCanvasElement? = none
var close_up: HTMLCanvasElement? = none
var has_gpu: Bool? = none

// A browser may take its GPU away, as after a long sleep, and then have none for a while.
task find_gpu {
  loop {
    @has_gpu = await gpu.start()
    if @has_gpu == true {
      await gpu.lost()
      @has_gpu = none
    }

    await sleep(2s)
  }
}

task play {
  run while @has_gpu == true and @wide_view is some(far) and @close_up is some(near)

  var last_frame = await Window.next_frame()
  loop {
    now = await Window.next_frame()
    lab.advance((now - last_frame) / 1000.0)
    last_frame = now
    lens.draw(near, lab.world, sketch.cursor, sketch.is_down)
    if landscape.Layout.measure() is some(layout) { landscape.draw(far, lab.world, layout) }
  }
}

view Page() {
  var listener = shortcuts.Listener()

  fn hear_key(event: KeyEvent) {
    if @listener.press(event, bench.commands) is some(chosen) { bench.run(chosen) }
    pause_key.hear_key(event)
  }

  <main on.keydown={hear_key(event)}>
    <div class="scene">
      <canvas class="landscape" aria-hidden="true" on.mount={@wide_view = element}></canvas>
      <div class="story">
        <panels.Heading/>
        <panels.Places/>
        <panels.Advice/>
        <div class="perch" role="img" aria-label="A duck that stands on one leg"></div>
        <ledger.Ledger/>
      </div>
      <div class="bench">
        <div class="lens">
          <bench.Cutaway on.ready={@close_up = value}/>
          <gauges.Thermometers/>
          <gauges.Legend/>
          <bench.Tools/>
          <bench.Designs/>
          <cards.RecordButton/>
          <div class="paused" role="status">
            if lab.is_paused { <span>"Paused"</span> }
          </div>
          if @has_gpu == false { <p class="alert" role="alert">"This page needs WebGPU."</p> }
        </div>
        <gauges.Key/>
      </div>
    </div>
    <cards.Notebook/>
    <dialog.ConfirmDialog/>
    <toasts.ToastList/>
    <tooltips.Tooltips/>
  </main>
}
