test "select_one finds every 1 of a word" (word: u64) {
  var rank = 0
  for position in 0..64 {
    if (word >> position) & 1 == 1 {
      expect select_one(word, rank) == position
      rank += 1
    }
  }
}
