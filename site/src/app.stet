import ./play
import ./scenery
import ./stage { Stage }
import ./words

view Page() {
  <main class="scene">
    <scenery.Sky dawn={if play.is_solved { 1.0 } else { 0.0 }}/>
    <header><h1>"The Dragon’s Morning Stretch"</h1></header>
    <Stage/>
    <div class="caption"><p role="status">{remark()}</p></div>
  </main>
}

fn remark() -> Text {
  if play.is_solved { return "{play.level.creature.name} is awake!" }
  move = play.last_move else return play.level.advice
  match move.outcome {
    :refused(marked) => words.refusal(play.anatomy, play.game, move.joint, marked)
    :straight =>
      "The {words.joint_name(play.anatomy, move.joint)} is straight, so there’s nothing to crack."
    :cracked | :taken_back => play.level.advice
  }
}
