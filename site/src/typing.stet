// Tells a key from a paste, so that one step of Undo never hides a whole list inside it.

// A key has the line that it leaves the caret in, counting from 1.
pub type Change = key(line: Int) | key_over_selection(line: Int) | paste

pub fn change(before: Str, after: Str) -> Change {
  shorter = min(before.size, after.size)
  var start = 0, kept_end = 0
  while start < shorter and before[start] == after[start] { start += 1 }
  while start + kept_end < shorter
      and before[before.size - 1 - kept_end] == after[after.size - 1 - kept_end] {
    kept_end += 1
  }

  caret = after.size - kept_end
  if characters(after.bytes[start..caret]) > 1 { return :paste }
  line = after.bytes[..caret].count(byte => byte == '\n') + 1
  removed = characters(before.bytes[start..before.size - kept_end])
  if removed > 1 { :key_over_selection(line) } else { :key(line) }
}

// The bytes may begin or end inside a character, so this counts only those that start one.
fn characters(bytes: [u8]) -> Int { bytes.count(byte => byte is not 0x80..=0xbf) }

expect change("", "2") == :key(1) and change("40", "4") == :key(1)
expect change("a\nb\nc", "a\nb−\nc") == :key(2) and change("a", "a\n") == :key(2)
expect change("a\nb\nc", "") == :key_over_selection(1)
expect change("a\nbc", "a\n2") == :key_over_selection(2)
expect change("a", "a\nb") == :paste and change("12 34", "56 78") == :paste
