// A puzzle in which the player cracks a creature's joints until it stands in a pictured stretch.
import icons { Icon }
import router
import widgets/dialog
import widgets/shortcuts
import widgets/toasts
import ./board
import ./caption { Caption }
import ./commands { Action }
import ./draft { Draft, Nudge }
import ./gallery { Gallery }
import ./help { Help }
import ./maker { Maker }
import ./making
import ./notice { Notice }
import ./panel { Panel }
import ./play
import ./saving/own_stretches
import ./scenery
import ./series
import ./sharing { BrowserCopier, Copier }
import ./sound
import ./stage { Stage }

with Copier = BrowserCopier {}

// Delete asks first.
claim before own_stretches.delete(_) { dialog.confirm returned true }

// Work in a draft is never replaced by a new draft without a yes.
claim before Draft.new(_) {
  making.work_at_stake returned none or dialog.confirm returned true
}

type Overlay = creatures | help | link(Text)

var overlay: Overlay? = none
var listener = shortcuts.Listener()

fn perform(chosen: Action) {
  match chosen {
    :undo => board.send(:undo)
    :restart => board.send(:restart)
    :hint => board.send(:hint)
    :creatures => @overlay = :creatures
    :sound => sound.toggle()
    :help => @overlay = :help
  }
}

fn press_arrow(event: KeyEvent, way: Nudge) {
  if not making.is_posing { return }
  event.prevent_default()
  making.nudge(way)
}

task follow_links {
  restart on router.fragment()

  sent = sharing.receive() else return
  @overlay = none
  play.open(own_stretches.add(sent))
}

action copy_link() {
  restart if running

  address = sharing.link_to(play.stretch)
  if await Copier.write(address) is :copied {
    toasts.show("Link copied. Send it to a friend!", kind: :success)
  } else {
    @overlay = :link(address)
  }
}

// A deal leads to another. An own stretch and the last set one lead to the gallery.
fn go_on() {
  if play.stretch.kind is :deal(_) {
    play.deal(play.stretch.creature)
  } else if series.after(play.stretch) is some(next) {
    play.open(next)
  } else {
    @overlay = :creatures
    return
  }

  // From the stage, Tab goes to the first joint, and a second Enter does nothing.
  Window.focus("stage")
}

view Page() {
  <main
    class="scene light"
    on.keydown={if @listener.press(event, commands.all) is some(chosen) { perform(chosen) }}
    on.keydown.up={press_arrow(event, :raise)}
    on.keydown.down={press_arrow(event, :lower)}
  >
    <scenery.Sky dawn={board.dawn}/>
    <Header/>
    <Stage/>
    if making.open_draft is some(draft) {
      <Maker draft={draft}/>
    } else {
      <Caption on.next={go_on()}/>
      <Panel on.share={copy_link()}/>
    }
    if @overlay == :creatures { <Gallery on.close={@overlay = none}/> }
    if @overlay == :help { <Help on.close={@overlay = none}/> }
    if @overlay is some(:link(address)) {
      <sharing.LinkToCopy address={address} on.close={@overlay = none}/>
    }
    <Notice/>
    <dialog.ConfirmDialog/>
    <toasts.ToastList/>
  </main>
}

view Header() {
  <header>
    <h1>"The Dragon’s Morning Stretch"</h1>
    <button aria-label="Creatures" on.click={perform(:creatures)}>
      <span class="wide-only">"Creatures"</span>
      <Icon name={icons.star}/>
      <span class="total">"{gallery.stars_earned}/{gallery.stars_possible}"</span>
    </button>
    <button
      class="icon"
      aria-label="Sound"
      aria-pressed={not sound.is_muted}
      on.click={perform(:sound)}
    >
      <Icon name={if sound.is_muted { icons.volume_x } else { icons.volume_2 }}/>
    </button>
    <button class="icon" aria-label="How to play" on.click={perform(:help)}>"?"</button>
  </header>
}
