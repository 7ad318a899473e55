// Which limits a maker can give a creature. They belong to one puzzle's skeleton, and the creature
// keeps its usual ones.
import ./anatomy { Anatomy }
import ./skeleton { Skeleton }

// It has the creature's bones, and each limit is the usual one, or else lower and at least 1.
pub spec fn suits(anatomy: Anatomy, skeleton: Skeleton) -> Bool {
  skeleton.bones == anatomy.skeleton().bones
    and skeleton.limits.size == anatomy.joints.size
    and every joint, limit in skeleton.limits {
      limit == anatomy.joints[joint].limit or 1 <= limit < anatomy.joints[joint].limit
    }
}

// The limits that a save or a link has to hold. Returns none if no joint is stiff, so that such a
// stretch is written just as it was before any could be.
pub fn limits_to_keep(anatomy: Anatomy, skeleton: Skeleton) -> List<Int>? {
  if skeleton.limits == anatomy.limits() { none } else { skeleton.limits }
}

// Returns none if no maker could have set these limits.
pub fn skeleton_for(anatomy: Anatomy, kept_limits: List<Int>?) -> Skeleton? {
  spec wanted = Skeleton { ..anatomy.skeleton(), limits: kept_limits else anatomy.limits() }
  claim result == if suits(anatomy, wanted) { some(wanted) } else { none }

  limits = kept_limits else return anatomy.skeleton()
  if limits.size != anatomy.joints.size { return none }
  for joint, limit in limits {
    usual = anatomy.joints[joint].limit
    if not (limit == usual or 1 <= limit < usual) { return none }
  }

  Skeleton { ..anatomy.skeleton(), limits }
}
