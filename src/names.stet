// The names that callers give to machines and yarns.

pub const max_size = 32

pub type Name = Text where is_name(it)

fn is_name(text: Str) -> Bool {
  1 <= text.size <= max_size and text.bytes.all(c => c is 'a'..='z' | '0'..='9' | '-')
}
