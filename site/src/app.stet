import ./caption { Caption }
import ./panel { Panel }
import ./play
import ./scenery
import ./stage { Stage }

view Page() {
  <main class="scene">
    <scenery.Sky dawn={play.dawn}/>
    <header><h1>"The Dragon’s Morning Stretch"</h1></header>
    <Stage/>
    <Caption/>
    <Panel/>
  </main>
}
