// The scanner is proved to give the packer nothing else.
pub fn are_words(listed: [Text]) -> Bool {
  listed.all(name => name.size > 0 and not name.has('\t'))
}

pub fn packed(listed: [Text], page_size: Int, seed: u64) -> List<HashedPage> {
  require are_words(listed)

  var packer = Packer(seed, page_size)
  packer.add_all(listed.map(name => name.bytes))
  packer.finish()
}
