part of transcript

pub proof fn adds_phrase(said: [Text], at: Int, copied: [Text], group: Text, sent: [Text]) {
  require 0 <= at < said.size
  require says_copy(said[..at], copied, sent) and says_group(said[at..], group, sent)
  claim says_copy(said, copied + [group], sent)

  prove (copied + [group])[..copied.size] == copied
}

pub proof fn adds_name(said: [Text], at: Int, text: [u8], c: Char) {
  require 0 <= at < said.size and Int(c) < 128
  require names(said[..at], text) and names_one(said[at..], c)
  claim names(said, text + [u8(Int(c))])

  prove (text + [u8(Int(c))])[..text.size] == text
}
