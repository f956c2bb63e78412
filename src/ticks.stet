// How many ticks each part of a race lasts, for claims alone. These are spelled out apart from the
// code's own constants, so that one slip can't change both.

pub const eighth = 4
pub const bar = 32

pub const introduction = 48  // from the start until the first cube sets off
pub const corridor = 64
pub const leg = 72  // a corridor and the doorway after it
pub const flourish = 4
pub const rumble = 32
pub const homecoming = 48  // from a cube's knock on the bucket until its last note is over
pub const ending = 64      // from the winner's knock on the bucket until both cubes are done
