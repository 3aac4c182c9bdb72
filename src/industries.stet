// Industries, and how a group of them is found in another classification.

// With no spaces in a code, the name of a group can't be mistaken for one.
pub type Code = Text where is_code(it), "must be a code with no spaces"

fn is_code(text: Str) -> Bool { not text.is_empty() and text.bytes.all(byte => byte > ' ') }
