// How the body swings into a new pose. This is only for show, and the rules never read it.
import ./skeleton { Skeleton }

const stiffness = 130.0
const damping = 11.0
pub const seconds_per_bone = 0.085

// `goal` lags behind the true bend until the ripple gets there.
data Spring { bend: F64, goal: F64, speed: F64 = 0.0 }

// The ripple's arrival at one joint, `distance` bones from the crack. `kick` is a push that it gets
// even if its bend doesn't change.
pub data Pop { joint: Int, distance: Int, kick: F64, seconds_left: F64 }

pub type Motion { springs: List<Spring>, pose: List<Int>, coming: List<Pop> = [] }

pub fn Motion.resting(pose: [Int]) -> Motion {
  Motion { springs: pose.map(bend => Spring { bend: F64(bend), goal: F64(bend) }), pose }
}

pub fn Motion.bends(self) -> List<F64> { @springs.map(spring => spring.bend) }

pub fn Motion.is_still(self) -> Bool {
  @coming.is_empty() and @springs.all(spring => spring.bend == spring.goal and spring.speed == 0.0)
}

// Sends a ripple out from a joint. Each joint takes up the new pose as the ripple reaches it.
pub fn Motion.ripple(edit self, skeleton: Skeleton, origin: Int, pose: [Int]) {
  @pose = pose
  for joint, distance in distances(skeleton, origin) {
    direction = if distance % 2 == 0 { 1.0 } else { -1.0 }
    kick = direction * 16.0 / F64(distance + 1)
    @coming.push(Pop { joint, distance, kick, seconds_left: F64(distance) * seconds_per_bone })
  }
}

// Every joint heads for the new pose at once, with no pop.
pub fn Motion.glide(edit self, pose: [Int]) {
  @pose = pose
  for joint, bend in pose { @springs[joint].goal = F64(bend) }
}

// A joint lunges toward a bend and springs back.
pub fn Motion.flinch(edit self, joint: Int, toward: Int) {
  @springs[joint].speed += (F64(toward) - @springs[joint].goal).sign() * 14.0
}

// Returns the pops that came in that time.
pub fn Motion.advance(edit self, seconds: F64) -> List<Pop> {
  for edit pop in @coming { pop.seconds_left -= seconds }
  arrived = @coming.filter(pop => pop.seconds_left <= 0.0)
  @coming.retain(pop => pop.seconds_left > 0.0)
  for pop in arrived {
    @springs[pop.joint].goal = F64(@pose[pop.joint])
    @springs[pop.joint].speed += pop.kick
  }

  for edit spring in @springs { spring.advance(seconds) }
  arrived
}

fn Spring.advance(edit self, seconds: F64) {
  @speed += (stiffness * (@goal - @bend) - damping * @speed) * seconds
  @bend += @speed * seconds
  if (@goal - @bend).abs() < 0.01 and @speed.abs() < 0.1 {
    @bend = @goal
    @speed = 0.0
  }
}

// How many bones lie between the origin and each joint.
pub fn distances(skeleton: Skeleton, origin: Int) -> List<Int> {
  var found = List.filled(skeleton.size(), skeleton.size())
  found[origin] = 0
  for _ in 0..skeleton.size() {
    for (a, b) in skeleton.bones {
      found[a] = min(found[a], found[b] + 1)
      found[b] = min(found[b], found[a] + 1)
    }
  }

  found
}
