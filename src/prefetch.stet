// What the loops that ask for their input early have in common.

// How far ahead of its work a loop asks, in bytes.
pub const distance = 4096
