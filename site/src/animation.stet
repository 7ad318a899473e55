// What's on the screen while it catches up with the position.
import ./frame { Frame }
import ./motion { Motion }
import ./point { Point }
import ./position { Position }
import ./screen { Screen }
import ./spots { Spot, arrange }
import ./spread { spread }

// The sparks that fly from a joint as it pops.
pub data Burst { key id: Int, joint: Int, is_loud: Bool, age: F64 = 0.0 }

const burst_seconds = 0.5

// How a button sits on its joint: how far off it is, and the direction of its tag in degrees.
data Seat { offset: Point, tag_degrees: F64 }

pub type Animation {
  pub readonly body: Motion,
  pub readonly camera: Frame,
  pub readonly bursts: List<Burst> = [],
  camera_goal: Frame,
  seats: List<Seat>,
  seat_goals: List<Seat>,
  burst_count: Int = 0,
}

pub fn Animation.resting(position: Position, shape: Screen) -> Animation {
  camera = frame_for(position, shape)
  seats = seats_for(position, camera, shape)
  Animation {
    body: Motion.resting(position.pose),
    camera,
    camera_goal: camera,
    seats,
    seat_goals: seats,
  }
}

// The frame holds both ends of the puzzle, so it moves only for a pose that reaches beyond them.
// A phone comes closer while there are joints to crack, and shows the whole creature at the end.
fn frame_for(position: Position, shape: Screen) -> Frame {
  anatomy = position.creature.anatomy
  (first, now) = (anatomy.posed(position.first_pose), anatomy.posed(position.pose))
  whole = Frame.around([first, anatomy.posed(position.picture), now])
  if shape == :phone and position.phase != :finished {
    whole.closed_in_on([first, now])
  } else {
    whole
  }
}

// These are worked out once for a pose, so that no tag flits from side to side during the swing.
fn seats_for(position: Position, frame: Frame, shape: Screen) -> List<Seat> {
  joints = position.creature.anatomy.posed(position.pose).joints
  spots = if shape == :other {
    joints.map(at => Spot { at })
  } else {
    spread(joints, position.skeleton.bones, frame)
  }

  List.filled_by(joints.size, joint => Seat {
    offset: spots[joint].at - joints[joint],
    tag_degrees: spots[joint].tag_side.degrees(),
  })
}

// Where the buttons and tags are, when the swing has brought the joints to these places.
pub fn Animation.spots(self, joints: [Point]) -> List<Spot> {
  seated = List.filled_by(joints.size, joint => Spot {
    at: joints[joint] + @seats[joint].offset,
    tag_side: Point(1.0, 0.0).rotated(@seats[joint].tag_degrees),
  })

  arrange(seated, @camera)
}

// The tag goes the short way around. It gets there exactly once it's close.
fn Seat.eased_toward(self, goal: Seat, share: F64) -> Seat {
  turn = Point(1.0, 0.0).rotated(goal.tag_degrees - @tag_degrees).degrees()
  if (goal.offset - @offset).length() + turn.abs() < 0.5 { return goal }
  Seat { offset: @offset.toward(goal.offset, share), tag_degrees: @tag_degrees + turn * share }
}

pub fn Animation.ripple(edit self, position: Position, origin: Int, shape: Screen) {
  @body.ripple(position.skeleton, origin, position.pose)
  @aim(position, shape)
}

pub fn Animation.glide(edit self, position: Position, shape: Screen) {
  @body.glide(position.pose)
  @aim(position, shape)
}

fn Animation.aim(edit self, position: Position, shape: Screen) {
  @camera_goal = frame_for(position, shape)
  @seat_goals = seats_for(position, @camera_goal, shape)
}

pub fn Animation.flinch(edit self, joints: [Int], toward: [Int]) {
  for joint in joints { @body.flinch(joint, toward[joint]) }
}

pub fn Animation.is_still(self) -> Bool {
  @body.is_still() and @bursts.is_empty() and @camera == @camera_goal and @seats == @seat_goals
}

pub fn Animation.advance(edit self, seconds: F64) {
  @camera = @camera.eased_toward(@camera_goal, seconds * 7.0)
  for joint, goal in @seat_goals {
    @seats[joint] = @seats[joint].eased_toward(goal, seconds * 7.0)
  }

  for edit burst in @bursts { burst.age += seconds }
  @bursts.retain(burst => burst.age < burst_seconds)
  for pop in @body.advance(seconds) {
    @burst_count += 1
    @bursts.push(Burst { id: @burst_count, joint: pop.joint, is_loud: pop.distance == 0 })
  }
}
