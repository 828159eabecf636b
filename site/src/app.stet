import browser
import site
import worker
import ./map/atlas { Atlas }
import ./paint/brush
import ./paint/chart
import ./samples

const config = site.Config { base: "./", wasm: ["site/src/land/shape"] }

fn show_example(canvas: HTMLCanvasElement) {
  atlas = await worker.run(() => Atlas.of(samples.example())) else return
  chart.paint(brush.on_blank(canvas), atlas)
}

view Page() {
  <canvas
    id="map"
    width="1920"
    height="1280"
    style.width="1200px"
    role="img"
    aria-label="The map"
    on.mount={await show_example(element)}
  ></canvas>
}
