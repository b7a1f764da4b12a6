// Hold On to Mother: chains of baby shrews cross a wedding dance floor, in a silent film.
import browser
import icons { Icon }
import ./projector
import ./rules/cast { pup_count }
import ./show

view Page() {
  <main class="dark theatre">
    <Screen/>
    <footer>
      <h1>"Hold On to Mother"</h1>
      <p class="tally">"{pup_count - show.stray_count} of {pup_count} with Mother"</p>
      <Controls/>
    </footer>
  </main>
}

view Screen() {
  <div class="screen">
    <canvas
      role="img"
      aria-label="Chains of shrews on a wedding dance floor"
      on.mount={await projector.run(element)}
      on.pointerdown={show.press(event)}
      on.pointermove={show.point(event)}
      on.pointerleave={show.leave()}
    ></canvas>
  </div>
}

view Controls() {
  <div class="controls">
    <button class="ghost small" on.click={show.toggle_pause()}>
      if show.is_paused {
        <Icon name={icons.play}/>"Play"
      } else {
        <Icon name={icons.pause}/>"Pause"
      }
    </button>
  </div>
}
