// Names and paths in the simulated tree.

pub const max_name_size = 255

pub type Name = Text
  where is_name(it), "must be 1 to 255 bytes, with no slash or control character, and not . or .."

pub fn is_name(text: Str) -> Bool {
  1 <= text.size <= max_name_size
    and text != "."
    and text != ".."
    and text.bytes.all(byte => byte != '/' and byte >= ' ' and byte != 0x7f)
}
