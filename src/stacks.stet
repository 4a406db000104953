// The holding stacks, where planes circle at separate heights until they can land.

pub table Stack | title: Str | letter: Char {
  alder         | "Alder"    | 'a'
  birch         | "Birch"    | 'b'
  cedar         | "Cedar"    | 'c'
}

pub const top_level = 6

// Level 1 is the lowest.
pub type Level = Int where 1 <= it <= top_level

// The place that one plane has in a stack.
pub data Hold { stack: Stack, level: Level }
