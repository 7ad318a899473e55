// The caption and the card with which a stretch is made.
import icons { Icon }
import ./board
import ./caption { Bubble }
import ./draft { Draft }
import ./making
import ./panel { Picture }
import ./words { signed }

pub view Maker(draft: Draft) {
  if making.is_posing { <Posing draft={draft}/> } else { <Kinking draft={draft}/> }
}

view Posing(draft: Draft) {
  live joint = draft.creature.anatomy.joints[making.chosen]
  live bend = draft.picture()[making.chosen]
  live limit = draft.skeleton.limits[making.chosen]

  <Bubble text={posing_remark(draft, making.chosen)}/>
  <aside class="panel maker posing-card" aria-label="Make your own">
    <hgroup>
      <p>"{draft.creature.name} · step 1 of 2"</p>
      <h2>"Pose the picture"</h2>
    </hgroup>
    <Picture/>
    <div class="controls stepper">
      <button
        class.spent={@bend == -@limit}
        aria-label="Lower {@joint.name}"
        on.click={making.nudge(:lower)}
      >
        <Icon name={icons.minus}/>
      </button>
      <p role="status"><strong>{signed(@bend)}</strong>" "<span>{@joint.name}</span></p>
      <button
        class.spent={@bend == @limit}
        aria-label="Raise {@joint.name}"
        on.click={making.nudge(:raise)}
      >
        <Icon name={icons.plus}/>
      </button>
    </div>
    <div class="controls stiffness">
      <button
        class.spent={draft.obstacle(making.chosen, :stiffen) is not none}
        aria-label="Stiffen {@joint.name}"
        on.click={making.change_limit(:stiffen)}
      >
        "Stiffen"
      </button>
      <p><strong>{@limit}</strong>" "<span>"Limit"</span></p>
      <button
        class.spent={draft.obstacle(making.chosen, :loosen) is not none}
        aria-label="Loosen {@joint.name}"
        on.click={making.change_limit(:loosen)}
      >
        "Loosen"
      </button>
    </div>
    <div class="controls">
      <button on.click={making.close()}><Icon name={icons.x}/>"Cancel"</button>
      <button class="primary go-on" on.click={making.go_to(:kinking)}>
        "Kink it up" <Icon name={icons.arrow_right}/>
      </button>
    </div>
  </aside>
}

fn posing_remark(draft: Draft, joint: Int) -> Text {
  answer = making.limit_answer else return words.posing_advice(draft, joint)
  match answer {
    :changed => words.new_limit(draft, joint)
    :stayed(obstacle) => words.why_limit_stays(draft, joint, obstacle)
  }
}

view Kinking(draft: Draft) {
  live can_save = draft.stretch() is not none

  <Bubble text={words.objection(board.position) else words.kinking_advice(draft)}/>
  <form class="panel maker kinking" aria-label="Make your own" on.submit={making.save()}>
    <hgroup>
      <p>"{draft.creature.name} · step 2 of 2"</p>
      <h2>"Kink it up"</h2>
    </hgroup>
    <Picture/>
    <dl class="tally">
      <div><dt>"Cracks"</dt><dd>{draft.cracks().size}</dd></div>
      <div><dt>"Par"</dt><dd>{words.draft_par(draft)}</dd></div>
    </dl>
    <div class="naming">
      <label>
        "Title"
        <input
          placeholder="Untitled"
          autocomplete="off"
          dir="auto"
          value={draft.title}
          on.input={making.set_title(value)}
        />
      </label>
      <p class="readiness" class.ready={@can_save} role="status">{words.readiness(draft)}</p>
    </div>
    <div class="controls">
      <button type="button" on.click={making.close()}><Icon name={icons.x}/>"Cancel"</button>
      <button type="button" on.click={making.go_to(:posing)}>
        <Icon name={icons.arrow_left}/>"Back"
      </button>
      <button type="button" disabled={draft.cracks().is_empty()} on.click={making.undo()}>
        <Icon name={icons.undo_2}/>"Undo"
      </button>
      <button class="primary" disabled={not @can_save}><Icon name={icons.check}/>"Save"</button>
    </div>
  </form>
}
