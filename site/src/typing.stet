// Keeps a name that's being typed within its limit. A field's own would count some letters twice.
import ./sketch { longest_name }

// The characters on either side of the caret.
pub data Typing { head: List<Char>, tail: List<Char> }

// What's typed or pasted goes in just before the caret, so that's where any excess comes out.
// `before` is what the field held until then.
pub fn Typing.fitted(self, before: [Char]) -> Typing {
  // It takes all that there's room for, and no more.
  claim result.head.size + result.tail.size == min(@head.size + @tail.size, longest_name)
  claim if before.ends_with(@tail) and @tail.size <= longest_name {
    result.tail == @tail and @head.starts_with(result.head)
  }

  if @head.size + @tail.size <= longest_name { return self }

  // An input method can leave the caret inside the text that it has added.
  tail = before.common_suffix(@tail).last_items(longest_name)
  Typing { head: (@head + @tail)[..longest_name - tail.size], tail }
}

test "text that was added after the caret is cut too, and not the name's ending" {
  (start, end) = ("a".repeat(30), "Lost Soul")
  fitted = Typing { head: start.char_list(), tail: "xyz{end}".char_list() }.fitted(
    "{start}{end}".char_list()
  )
  expect Text.from_chars(fitted.head + fitted.tail) == "{start}x{end}"
}
