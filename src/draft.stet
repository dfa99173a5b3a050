// Rewritten text that knows which parts of it are new. A script needs that, since its other parts
// have to keep the escapes that they were typed with.

// The new text from `start` to `end` stands in place of `old_size` bytes.
pub data Replacement { start: Size, end: Size, old_size: Size }

pub type Draft { pub readonly text: Text, pub readonly replacements: List<Replacement> }

pub fn Draft.new() -> Draft { Draft { text: "", replacements: [] } }

pub fn Draft.keep(edit self, text: Str) { @text.add(text) }

pub fn Draft.replace(edit self, typed: Str, written: Str) {
  start = @text.size
  @text.add(written)
  if written != typed {
    @replacements.push(Replacement { start, end: @text.size, old_size: typed.size })
  }
}

pub fn Draft.append(edit self, other: Draft) {
  offset = @text.size
  @text.add(other.text)
  for replacement in other.replacements {
    @replacements.push(Replacement {
      ..replacement,
      start: offset + replacement.start,
      end: offset + replacement.end,
    })
  }
}
