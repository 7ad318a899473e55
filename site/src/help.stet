// How to play.
import icons { Icon }
import widgets/dialog
import widgets/shortcuts
import ./commands
import ./dialog_header { DialogHeader }
import ./joints { Gauge }
import ./own
import ./score
import ./skeleton { Skeleton }

const chain = Skeleton { limits: [4, 4, 4], bones: [(0, 1), (1, 2)] }
const before: List<Int> = [3, -2, 1]

pub view Help(on.close) {
  <dialog.Dialog class="help" aria-label="How to play" on.close={on.close()}>
    <DialogHeader title="How to play" on.close={on.close()}/>
    <p>
      <strong>"Crack a joint"</strong>
      " to flip its sign. Its old bend is added to every joint that it shares a bone with."
    </p>
    <figure class="example">
      <Chain pose={before}/>
      <figcaption>"crack the middle" <Icon name={icons.arrow_right}/></figcaption>
      <Chain pose={chain.cracked(before, 1)}/>
    </figure>
    <p>
      <strong>"Match the picture."</strong>
      " Each joint’s paper tag shows the bend that it wants, and becomes a tick when it’s there."
    </p>
    <p>
      <strong>"Mind the limits."</strong>
      " A joint can bend as far as its ring has notches, either way. A crack that would take one"
      " further is refused, and that joint turns red."
    </p>
    <p>
      <strong>"Look first."</strong>
      " Point at a joint, or hold a finger on it for half a second, to preview its crack. Lifting"
      " that finger cracks nothing, and a short tap cracks."
    </p>
    <p>
      <strong>"Use few cracks."</strong>
      " Par is the fewest possible, and earns three stars with no hint. Up to {score.leeway} more earn"
      " two. Cracking the same joint twice in a row takes the crack back, for free."
    </p>
    <p>
      <strong>"Make your own."</strong>
      " Choose that under any creature. Pose the picture by raising and lowering its bends, then"
      " crack joints to kink it up, and save it with a par from 1 to {own.max_par}. This browser keeps it"
      " under that creature until you delete it. Its stars don’t count toward your total."
    </p>
    <p>
      <strong>"Stiffen a joint."</strong>
      " While you pose the picture, Stiffen and Loosen change the chosen joint’s limit, for that"
      " stretch alone. It may shut off the obvious way. A stiff joint wears a pink bandage. Your"
      " kinks stay, so you can try a limit and see what it does to par."
    </p>
    <p>
      <strong>"Send it to a friend."</strong>
      " Your own stretches and random kinks have Copy link. The link adds the same puzzle to your"
      " friend’s own, and gives away neither the solution nor your round."
    </p>
    <div class="wide-only">
      <p class="keys">
        "Tab moves between the joints, and Enter or Space cracks one. While you pose a picture, the"
        " up and down arrows raise and lower one."
      </p>
      <shortcuts.Sheet commands={commands.all}/>
    </div>
  </dialog.Dialog>
}

view Chain(pose: [Int]) {
  <div class="chain">
    for joint, bend in pose key joint {
      <span class="joint" class.positive={bend > 0} class.negative={bend < 0}>
        <Gauge bend={bend} limit={chain.limits[joint]}/>
      </span>
    }
  </div>
}
