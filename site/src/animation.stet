// What's on the screen while it catches up with the game.
import ./anatomy { Anatomy }
import ./frame { Frame }
import ./game { Game }
import ./motion { Motion }
import ./point { Point }
import ./screen { Screen }
import ./spots { Spot, arrange }
import ./spread { spread }

// The sparks that fly from a joint as it pops.
pub data Burst { key id: Int, joint: Int, is_loud: Bool, age: F64 = 0.0 }

const burst_seconds = 0.5

// How a button sits on its joint: how far off it is, and the direction of its tag in degrees.
data Seat { offset: Point, tag_degrees: F64 }

pub type Animation {
  pub readonly body: Motion,
  pub readonly camera: Frame,
  pub readonly bursts: List<Burst> = [],
  camera_goal: Frame,
  seats: List<Seat>,
  seat_goals: List<Seat>,
  burst_count: Int = 0,
}

pub fn Animation.resting(anatomy: Anatomy, game: Game, shape: Screen) -> Animation {
  camera = frame_for(anatomy, game, shape)
  seats = seats_for(anatomy, game, camera, shape)
  Animation {
    body: Motion.resting(game.pose),
    camera,
    camera_goal: camera,
    seats,
    seat_goals: seats,
  }
}

// The frame holds both ends of the puzzle, so it moves only for a pose that reaches beyond them.
// A phone comes closer while there are joints to crack, and shows the whole creature at the end.
fn frame_for(anatomy: Anatomy, game: Game, shape: Screen) -> Frame {
  (start, now) = (anatomy.posed(game.puzzle.start), anatomy.posed(game.pose))
  whole = Frame.around([start, anatomy.posed(game.puzzle.picture), now])

  // A draft's game starts at its picture, and coming back there finishes nothing.
  is_over = game.is_solved() and game.puzzle.par() > 0
  if shape == :phone and not is_over { whole.closed_in_on([start, now]) } else { whole }
}

// These are worked out once for a pose, so that no tag flits from side to side during the swing.
fn seats_for(anatomy: Anatomy, game: Game, frame: Frame, shape: Screen) -> List<Seat> {
  joints = anatomy.posed(game.pose).joints
  spots = if shape == :other {
    joints.map(at => Spot { at })
  } else {
    spread(joints, game.puzzle.skeleton.bones, frame)
  }

  List.filled_by(joints.size, joint => Seat {
    offset: spots[joint].at - joints[joint],
    tag_degrees: spots[joint].tag_side.degrees(),
  })
}

// Where the buttons and tags are, when the swing has brought the joints to these places.
pub fn Animation.spots(self, joints: [Point]) -> List<Spot> {
  seated = List.filled_by(joints.size, joint => Spot {
    at: joints[joint] + @seats[joint].offset,
    tag_side: Point(1.0, 0.0).rotated(@seats[joint].tag_degrees),
  })

  arrange(seated, @camera)
}

// The tag goes the short way around. It gets there exactly once it's close.
fn Seat.eased_toward(self, goal: Seat, share: F64) -> Seat {
  turn = Point(1.0, 0.0).rotated(goal.tag_degrees - @tag_degrees).degrees()
  if (goal.offset - @offset).length() + turn.abs() < 0.5 { return goal }
  Seat { offset: @offset.toward(goal.offset, share), tag_degrees: @tag_degrees + turn * share }
}

pub fn Animation.ripple(edit self, anatomy: Anatomy, game: Game, origin: Int, shape: Screen) {
  @body.ripple(game.puzzle.skeleton, origin, game.pose)
  @aim(anatomy, game, shape)
}

pub fn Animation.glide(edit self, anatomy: Anatomy, game: Game, shape: Screen) {
  @body.glide(game.pose)
  @aim(anatomy, game, shape)
}

fn Animation.aim(edit self, anatomy: Anatomy, game: Game, shape: Screen) {
  @camera_goal = frame_for(anatomy, game, shape)
  @seat_goals = seats_for(anatomy, game, @camera_goal, shape)
}

pub fn Animation.flinch(edit self, joints: [Int], toward: [Int]) {
  for joint in joints { @body.flinch(joint, toward[joint]) }
}

pub fn Animation.is_still(self) -> Bool {
  @body.is_still() and @bursts.is_empty() and @camera == @camera_goal and @seats == @seat_goals
}

pub fn Animation.advance(edit self, seconds: F64) {
  @camera = @camera.eased_toward(@camera_goal, seconds * 7.0)
  for joint, goal in @seat_goals {
    @seats[joint] = @seats[joint].eased_toward(goal, seconds * 7.0)
  }

  for edit burst in @bursts { burst.age += seconds }
  @bursts.retain(burst => burst.age < burst_seconds)
  for pop in @body.advance(seconds) {
    @burst_count += 1
    @bursts.push(Burst { id: @burst_count, joint: pop.joint, is_loud: pop.distance == 0 })
  }
}
