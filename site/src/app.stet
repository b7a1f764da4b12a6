// Hold On to Mother: chains of baby shrews cross a wedding dance floor, in a silent film.
import browser
import icons { Icon }
import ./hands
import ./keys
import ./pointers
import ./program { Program }
import ./projector
import ./rules/cast { name_of, pup_count }
import ./rules/scenes { Scene }
import ./rules/story { Story }
import ./rules/wording
import ./show
import ./sound/piano
import ./stage/director
import ./stage/pulling
import ./stage/rescue
import ./stage/strays

// Only the director's timer can end a close-up.
claim never uses Story.finish_close_up except [director.run_close_up]

// Each move has one way in, so that nothing can skip its rules about heights and nearness.
claim never uses Story.fetch except [rescue.tug]
claim never uses Story.clamp except [strays.run_for_tail]

// Only the pull moves a calamity on, and only the director puts its card up or takes it down.
claim never uses Story.pass_time except [pulling.pull]
claim never uses Story.show except [director.put_up]
claim never uses Story.take_card_down except [director.step]

// Only a press makes a pup sneeze.
claim never uses Story.sneeze except [pointers.press, keys.press]

view Page() {
  <main
    class="dark theatre"
    on.keydown={keys.press(event)}
    on.keyup={keys.release(event)}
    on.contextmenu={hands.let_go_for_menu()}
  >
    <Screen/>
    <Subtitles/>
    <footer>
      <div class="marquee">
        <h1>"Hold On to Mother"</h1>
        <p class="tally">"{pup_count - show.stray_count} of {pup_count} with Mother"</p>
        <p>"{show.party.director.filmed.size} of {Scene.all.size} scenes"</p>
      </div>
      <p class="prompt">{show.prompt}</p>
      <Controls/>
    </footer>
    if show.is_program_open { <Program/> }
  </main>
}

view Screen() {
  <div class="screen">
    <canvas
      role="img"
      aria-label="Chains of shrews on a wedding dance floor"
      on.mount={await projector.run(element)}
      on.pointerdown={pointers.press(event)}
      on.pointermove={pointers.move(event)}
      on.pointerup={pointers.release(event)}
      on.pointercancel={pointers.release(event)}
      on.lostpointercapture={pointers.release(event)}
      on.pointerleave={pointers.leave()}
    ></canvas>
    <p class="pan-hint">"← Drag the scenery to look around →"</p>
  </div>
}

// A screen reader can't see the canvas, so its words are repeated here.
view Subtitles() {
  <div class="subtitles sr-only" aria-live="polite">
    if show.card_words is some(words) { <p>{words.together()}</p> }
    if show.party.story.reunions.first() is some(reunion) { <p>{wording.of_reunion(reunion)}</p> }
  </div>
  <p class="sr-only" role="status">
    if keys.chosen is some(pup) { "{name_of(pup)} is chosen." }
  </p>
}

view Controls() {
  <div class="controls">
    <button class="ghost small" on.click={show.toggle_pause()}>
      if show.is_paused {
        <Icon name={icons.play}/>"Play"
      } else {
        <Icon name={icons.pause}/>"Pause"
      }
    </button>
    <button class="ghost small" aria-pressed={piano.is_open} on.click={piano.toggle()}>
      <Icon name={icons.music}/>"Piano"
    </button>
    <button class="ghost small" aria-pressed={show.is_flickering} on.click={show.toggle_flicker()}>
      <Icon name={icons.film}/>"Flicker"
    </button>
    <button class="ghost small" on.click={show.toggle_program()}>
      <Icon name={icons.book_open}/>"Program"
    </button>
  </div>
}
