// Members' roles. A higher one includes the lower ones.

// May upload captures, as any member may.
pub const volunteer = 0

// May discount captures, and restore them.
pub const moderator = 1

// May appoint moderators, and dismiss them.
pub const admin = 2
