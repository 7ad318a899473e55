// The words under the creature, which answer the player's last move.
import icons { Icon }
import ./notice
import ./play
import ./star_row { StarRow }
import ./words

pub view Caption(on.next) {
  <div class="caption">
    <div
      class="bubble"
      class.victory={play.is_solved}
      class.hurt={not play.position.marked.is_empty()}
    >
      if play.is_solved { <StarRow stars={play.stars}/> }
      <p role="status">{remark()}</p>
      if play.is_solved {
        <button class="primary" autofocus on.click={on.next()}>
          "Next" <Icon name={icons.arrow_right}/>
        </button>
      }
    </div>
  </div>
}

fn remark() -> Text {
  if play.is_solved {
    return words.praise(play.stretch.creature.name, play.game, play.was_hinted)
  }

  if play.position.last_move is none and play.tip is some(tip) {
    return words.suggestion(play.stretch.creature.anatomy, tip)
  }

  words.objection(play.position) else advice()
}

fn advice() -> Text {
  if not play.wont_be_kept { return play.stretch.advice }

  // The notice already says why.
  subject = if notice.is_showing {
    "This stretch"
  } else {
    "This browser won’t save, so this stretch"
  }

  "{subject} won’t be kept. You can still play it, and copy its link."
}
