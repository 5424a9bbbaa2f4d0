// Reads the server's replies, for the scripts here and the tests in src.

// Returns the number after `name=` in a reply.
pub fn field(reply: Str, name: Str) -> Int {
  word = reply.words().first_where(each => each.starts_with("{name}="))
    else panic("no {name} in {reply}")
  word.trim_prefix("{name}=").to_int() else panic("{name} isn't a number")
}
