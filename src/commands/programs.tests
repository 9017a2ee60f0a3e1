// The programs that tests in more than one file run.

pub const planner: [u8] = embed "../../examples/planner.asm"
pub const bracket: [u8] = embed "../../examples/bracket.job"
