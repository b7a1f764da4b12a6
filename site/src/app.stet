// Hold On to Mother: chains of baby shrews cross a wedding dance floor, in a silent film.
import browser
import ./show

view Page() {
  <main class="dark theatre">
    <div class="screen">
      <canvas
        role="img"
        aria-label="Chains of shrews on a wedding dance floor"
        on.mount={await show.play_on(element)}
      ></canvas>
    </div>
    <footer>
      <h1>"Hold On to Mother"</h1>
    </footer>
  </main>
}
