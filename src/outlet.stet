// The one way that a frame reaches the caller. A claim can't ask what a closure was called with, so
// this keeps a record for claims to read.

import ../flywheel { Frame }

pub type Outlet { pub readonly given: ProofOnly<List<Frame>> }

pub fn Outlet.new() -> Outlet { Outlet { given: proof_only([]) } }

// A frame counts as given even if `emit` fails.
pub inline fn Outlet.give<E>(edit self, frame: Frame, emit: fn(Frame) fails E) fails E {
  claim @given == old @given + [frame]

  @given = proof_only(@given + [frame])
  emit(frame)
}
