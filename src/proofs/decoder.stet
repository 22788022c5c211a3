part of decoder

// Whatever bytes a decoder has been given, a call of `next` ends and doesn't panic. That can't have
// claims of its own, since it lends its steps.
pub fn next_is_safe(edit decoder: Decoder) -> Bool fails BadStream {
  claim never panics
  claim terminates

  decoder.next() is not none
}
