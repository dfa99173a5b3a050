// Rewritten text that knows which parts of it are new. A script needs that, since its other parts
// have to keep the escapes that they were typed with.

// The new text from `start` to `end` stands in place of `old_size` bytes.
pub data Change { start: Size, end: Size, old_size: Size }

pub type Draft { pub readonly text: Text, pub readonly changes: List<Change> }

pub fn Draft.new() -> Draft { Draft { text: "", changes: [] } }

pub fn Draft.keep(edit self, text: Str) { @text.add(text) }

pub fn Draft.replace(edit self, typed: Str, written: Str) {
  start = @text.size
  @text.add(written)
  if written != typed {
    @changes.push(Change { start, end: @text.size, old_size: typed.size })
  }
}

pub fn Draft.append(edit self, other: Draft) {
  offset = @text.size
  @text.add(other.text)
  for change in other.changes {
    @changes.push(Change { ..change, start: offset + change.start, end: offset + change.end })
  }
}
