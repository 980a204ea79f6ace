// What a mode such as "rb" says about a file.
//
// No one of these tests is the opposite of another. Each decides a different part of the answer,
// and errs on the side that's safe for that part. file_modes.tests shows them side by side.

// Decides what's kept. Any other mode is traced as a write, even "br", which can only keep more.
pub fn is_plain_read(mode: Str) -> Bool { mode is "r" | "rb" | "rt" }

// Decides the warning, which shouldn't give a line that changes nothing. So it also accepts "br",
// and a tar archive's "r:xz".
pub fn leaves_unchanged(mode: Str) -> Bool { mode.has('r') and not mode.has('+') }

// Decides the list of inputs. With any other mode, even "a", what the file had may still matter.
pub fn starts_afresh(mode: Str) -> Bool { mode is "w" | "wb" | "wt" | "x" | "xb" | "xt" }

// Decides what's an output header. Appending counts, since the block can't read that file either.
pub fn is_for_output(mode: Str) -> Bool {
  mode.bytes.any(letter => letter is 'w' | 'a' | 'x') and not mode.has('+')
}

// The last two tell a path's `open(mode)` from an archive's `open(name)`, if the object is unknown.

// Decides what's kept and listed, where missing a path could lose a file. Any short text will do.
pub fn may_be_mode(text: Str) -> Bool { text.size <= 3 }

// Decides the warning, where a member that's called "ley" mustn't be taken for a mode that writes.
pub fn is_spelled_as_mode(text: Str) -> Bool { text.bytes.all(letter => "rwaxbt+".has(letter)) }
