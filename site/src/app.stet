import ./body { Body }
import ./creatures/dragon
import ./frame { Frame }
import ./scenery

view Page() {
  live figure = dragon.aurelia.anatomy.posed([0, 1, -1, -1, 2, 0, 2, 0, 1, 1, 2, -1])
  live frame = Frame.around([@figure])

  <main class="scene">
    <scenery.Sky dawn={0.3}/>
    <h1>"The Dragon’s Morning Stretch"</h1>
    <div class="stage">
      <div class="frame" style.--aspect={@frame.size().x / @frame.size().y}>
        <svg viewBox={@frame.view_box()} role="img" aria-label="Aurelia the dragon">
          <scenery.Crag/>
          <Body species={:dragon} figure={@figure}/>
        </svg>
      </div>
    </div>
  </main>
}
