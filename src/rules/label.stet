// The form that an electrode's name and a withdrawal's reason share.
pub module

pub fn is_label(text: Str) -> Bool {
  chars = text.char_list()
  chars.first() is some(first)
    and not first.is_space()
    and chars.last() is some(last)
    and not last.is_space()
    and not chars.any(char => char.is_unsafe_to_print())
}
