// The creature on its crag, with a button on each joint.
import ./body { Body }
import ./frame { Frame }
import ./joints { JointButton }
import ./outline { polyline }
import ./play
import ./point { Point }
import ./scenery

pub view Stage() {
  live species = play.level.creature.species
  live figure = play.anatomy.posed(play.game.pose)
  live goal = play.anatomy.posed(play.game.puzzle.stretch)
  live frame = Frame.around([@figure, @goal])

  <div class="stage" class.solved={play.is_solved}>
    <div class="frame" style.--aspect={@frame.size().x / @frame.size().y}>
      <svg class="silhouette" viewBox={@frame.view_box()} aria-hidden="true">
        <Body species={@species} figure={@goal} mood={:awake}/>
      </svg>
      <svg
        class="figure"
        viewBox={@frame.view_box()}
        role="img"
        aria-label={play.level.creature.full_name()}
      >
        <scenery.Crag/>
        <Body species={@species} figure={@figure} mood={play.mood}/>
        if not play.is_solved { <Bones places={@figure.joints}/> }
      </svg>
      if not play.is_solved {
        for joint, place in @figure.joints key joint {
          <JointButton joint={joint} at={@frame.share(place)}/>
        }
      }
    </div>
  </div>
}

view Bones(places: [Point]) {
  for i, (from, to) in play.game.puzzle.skeleton.bones key i {
    <g class="bone">
      <path class="edge" d={polyline([places[from], places[to]])}/>
      <path d={polyline([places[from], places[to]])}/>
    </g>
  }
}
