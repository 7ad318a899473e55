import icons { Icon }
import ./caption { Caption }
import ./gallery { Gallery }
import ./levels
import ./panel { Panel }
import ./play
import ./scenery
import ./sound
import ./stage { Stage }

type Overlay = creatures

var overlay: Overlay? = none

// Random kinks lead to more of the same, and the last stretch leads to the gallery.
fn go_on() {
  if play.level.number is none {
    play.open_restless_night(play.level.creature)
  } else if levels.after(play.level) is some(next) {
    play.open(next)
  } else {
    @overlay = :creatures
  }
}

view Page() {
  <main class="scene">
    <scenery.Sky dawn={play.dawn}/>
    <header>
      <h1>"The Dragon’s Morning Stretch"</h1>
      <button aria-label="Creatures" on.click={@overlay = :creatures}>
        <span class="wide-only">"Creatures"</span>
        <Icon name={icons.star}/>
        <span class="total">"{gallery.stars_earned}/{gallery.stars_possible}"</span>
      </button>
      <button
        class="icon"
        aria-label="Sound"
        aria-pressed={not sound.is_muted}
        on.click={sound.toggle()}
      >
        <Icon name={if sound.is_muted { icons.volume_x } else { icons.volume_2 }}/>
      </button>
    </header>
    <Stage/>
    <Caption on.next={go_on()}/>
    <Panel/>
    if @overlay == :creatures { <Gallery on.close={@overlay = none}/> }
  </main>
}
