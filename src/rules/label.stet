// The form that an electrode's name and a withdrawal's reason share.
pub module

// What to tell someone whose text isn't a label, after saying which text that was.
pub const label_rule = "can't be empty, start or end with a space, or hold a control character"

pub fn is_label(text: Str) -> Bool {
  chars = text.char_list()
  chars.first() is some(first)
    and not first.is_space()
    and chars.last() is some(last)
    and not last.is_space()
    and not chars.any(char => char.is_unsafe_to_print())
}
