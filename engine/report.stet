// What a tick tells its caller.
import ./space { Position }

// Why a push moved nothing. If several reasons apply, the first of these is given, and if several
// cells would do, the least is.
pub type Jam =
  // The load has more blocks than the pusher's strength.
  | overloaded
  // The load is glued to this anchor, or would run into it.
  | anchored(Position)
  // The load is glued to its own pusher, or would run into it.
  | pushes_itself
