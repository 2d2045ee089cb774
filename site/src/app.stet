// The page. It finds a GPU, and then moves the world on and draws it at each frame.
import browser
import gpu
import ./lab
import ./panels
import ./picture/landscape
import ./picture/lens

var wide_view: HTMLCanvasElement? = none
var close_up: HTMLCanvasElement? = none
var has_gpu: Bool? = none

// A browser may take its GPU away, as after a long sleep, and then have none for a while.
task find_gpu {
  loop {
    @has_gpu = await gpu.start()
    if @has_gpu == true {
      await gpu.lost()
      @has_gpu = none
    }

    await sleep(2s)
  }
}

task play {
  run while @has_gpu == true and @wide_view is some(far) and @close_up is some(near)

  var last_frame = await Window.next_frame()
  loop {
    now = await Window.next_frame()
    lab.advance((now - last_frame) / 1000.0)
    last_frame = now
    lens.draw(near, lab.world)
    if landscape.Layout.measure() is some(layout) { landscape.draw(far, lab.world, layout) }
  }
}

view Page() {
  <main>
    <canvas class="landscape" aria-hidden="true" on.mount={@wide_view = element}></canvas>
    <div class="story">
      <header>
        <h1>"Warm Bird, Cold Feet"</h1>
        <panels.Places/>
      </header>
      <div class="perch" role="img" aria-label="A duck that stands on one leg"></div>
    </div>
    <div class="lens">
      <canvas
        role="img"
        aria-label="A cutaway of a duck's leg, in which colors show the temperature of each cell."
        on.mount={@close_up = element}
      ></canvas>
      if @has_gpu == false { <p class="alert" role="alert">"This page needs WebGPU."</p> }
    </div>
  </main>
}
