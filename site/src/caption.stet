// The words under the creature, which answer the player's last move.
import icons { Icon }
import ./board
import ./notice
import ./play
import ./score { Stars }
import ./star_row { StarRow }
import ./words

// `stars` are those of a round that's finished.
pub view Bubble(text: Str, stars: Stars? = none, children: view()) {
  <div class="caption">
    <div
      class="bubble"
      class.victory={stars is not none}
      class.hurt={not board.position.marked.is_empty()}
    >
      if stars is some(earned) { <StarRow stars={earned}/> }
      <p role="status">{text}</p>
      children()
    </div>
  </div>
}

pub view Caption(on.next) {
  <Bubble text={remark()} stars={if play.is_solved { play.stars } else { none }}>
    if play.is_solved {
      <button class="primary" autofocus on.click={on.next()}>
        "Next" <Icon name={icons.arrow_right}/>
      </button>
    }
  </Bubble>
}

fn remark() -> Text {
  if play.is_solved {
    return words.praise(play.stretch.creature.name, play.game, play.was_hinted)
  }

  if play.position.last_move is none and play.tip is some(tip) {
    return words.suggestion(play.stretch.creature.anatomy, tip)
  }

  words.objection(play.position) else advice()
}

fn advice() -> Text {
  if not play.wont_be_kept { return play.stretch.advice }

  // The notice already says why.
  subject = if notice.is_showing {
    "This stretch"
  } else {
    "This browser won’t save, so this stretch"
  }

  "{subject} won’t be kept. You can still play it, and copy its link."
}
