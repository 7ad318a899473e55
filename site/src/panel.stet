// The card that pictures the stretch, with the count of cracks and the buttons.
import icons { Icon }
import ./board
import ./body { Body }
import ./frame { Frame }
import ./play
import ./scenery
import ./words { signed }

pub view Panel(on.share) {
  <aside class="panel" aria-label="The stretch to reach">
    <hgroup>
      <p>"{play.stretch.creature.full_name()} · {words.place_in_series(play.stretch)}"</p>
      <h2>{play.stretch.title}</h2>
    </hgroup>
    <Picture/>
    <dl class="tally">
      <div><dt>"Cracks"</dt><dd>{play.game.cracks.size}</dd></div>
      <div><dt>"Par"</dt><dd>{play.game.puzzle.par()}</dd></div>
      <div><dt>"In place"</dt><dd>"{play.game.in_place()}/{play.game.pose.size}"</dd></div>
    </dl>
    <div class="controls">
      <button disabled={not play.can_undo} on.click={play.undo()}>
        <Icon name={icons.undo_2}/>"Undo"
      </button>
      <button disabled={not play.can_restart} on.click={play.restart()}>
        <Icon name={icons.rotate_ccw}/>"Restart"
      </button>
      <button disabled={play.is_solved} on.click={play.ask_for_hint()}>
        <Icon name={icons.lightbulb}/>"Hint"
      </button>
      if play.stretch.kind is not :set(_) {
        <button class="share" on.click={on.share()}><Icon name={icons.link}/>"Copy link"</button>
      }
    </div>
  </aside>
}

pub view Picture() {
  live picture = board.position.picture
  live figure = board.anatomy.posed(@picture)
  live frame = Frame.around([@figure])
  live radius = max(@frame.size().x, @frame.size().y) * 0.047

  <svg
    class="picture"
    viewBox={@frame.view_box()}
    role="img"
    aria-label="A picture of {board.position.title}"
  >
    <scenery.Crag/>
    <Body species={board.position.creature.species} figure={@figure} mood={:awake}/>
    for joint, place in @figure.joints key joint {
      <g class="wanted" transform="translate({place.svg()}) scale({@radius / 10.0})">
        <rect x="-10" y="-8" width="20" height="16" rx="4"/>
        <text y="4.2">{signed(@picture[joint])}</text>
      </g>
    }
  </svg>
}
