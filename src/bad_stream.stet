// Why a stream was refused.

pub type BadStream = not_a_stream | wrong_map | damaged | cut_short | trailing_bytes | unread_steps

BadStream is Shown {
  fn text(self) -> Text {
    match self {
      :not_a_stream => "this isn't a compressed path, or it's in another version of the format"
      :wrong_map => "the stream was made with a different map"
      :damaged => "the stream is damaged"
      :cut_short => "the stream stops before the end of its path"
      :trailing_bytes => "there's more data after the end of the stream"
      :unread_steps => "the stream has more steps than were read"
    }
  }
}
