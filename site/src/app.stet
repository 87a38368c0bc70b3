// The page: a canvas that fills the window, with a few panels over it.
import browser
import ./page/session

view Page() {
  <main class="light">
    <canvas
      role="img"
      aria-label="Persimmon trees over a snowy village, with thrushes that guard them and flocks that raid them."
      on.mount={session.show_on(element)}
    ></canvas>
    if session.has_gpu == false {
      <p class="panel notice" role="alert">
        "This page needs WebGPU, which this browser doesn't offer."
      </p>
    }
  </main>
}
