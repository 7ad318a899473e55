// What's on the screen while it catches up with the game.
import ./anatomy { Anatomy }
import ./frame { Frame }
import ./game { Game }
import ./motion { Motion }

// The sparks that fly from a joint as it pops.
pub data Burst { key id: Int, joint: Int, is_loud: Bool, age: F64 = 0.0 }

const burst_seconds = 0.5

pub type Animation {
  pub readonly body: Motion,
  pub readonly camera: Frame,
  pub readonly bursts: List<Burst> = [],
  camera_goal: Frame,
  burst_count: Int = 0,
}

pub fn Animation.resting(anatomy: Anatomy, game: Game) -> Animation {
  camera = frame_for(anatomy, game)
  Animation { body: Motion.resting(game.pose), camera, camera_goal: camera }
}

// The frame holds both ends of the puzzle, so it moves only for a pose that reaches beyond them.
fn frame_for(anatomy: Anatomy, game: Game) -> Frame {
  Frame.around([
    anatomy.posed(game.puzzle.start),
    anatomy.posed(game.puzzle.stretch),
    anatomy.posed(game.pose),
  ])
}

pub fn Animation.ripple(edit self, anatomy: Anatomy, game: Game, origin: Int) {
  @body.ripple(game.puzzle.skeleton, origin, game.pose)
  @camera_goal = frame_for(anatomy, game)
}

pub fn Animation.flinch(edit self, joints: [Int], toward: [Int]) {
  for joint in joints { @body.flinch(joint, toward[joint]) }
}

pub fn Animation.is_still(self) -> Bool {
  @body.is_still() and @bursts.is_empty() and @camera == @camera_goal
}

pub fn Animation.advance(edit self, seconds: F64) {
  @camera = @camera.eased_toward(@camera_goal, seconds * 7.0)
  for edit burst in @bursts { burst.age += seconds }
  @bursts.retain(burst => burst.age < burst_seconds)
  for pop in @body.advance(seconds) {
    @burst_count += 1
    @bursts.push(Burst { id: @burst_count, joint: pop.joint, is_loud: pop.distance == 0 })
  }
}
