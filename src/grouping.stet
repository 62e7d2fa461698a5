// Splits students into groups, so that each can be judged by a fit to the others.

import fnv

// More groups would bring their rates closer together, and each would cost another fit.
pub const groups = 5

pub type Group = u8 where it < groups

// This goes by the name alone, so it's the same in every course and every run of the program, and
// no answer can change it.
pub fn group_of(student: Str) -> Group { u8(fnv.hash_32(student) % groups) }
