import ./helpers { words_of }

// An hour's sentences are told of whoever has the kite, who may be a child that has never cut one.
// This looks for the usual ways to say that they did, in each sentence about them or their kite.
test "no hour lets the flier win a fight" {
  hour = each(Hour.all)
  for sentence in "{catching(hour)} {cutting(hour)}".lower_ascii().split('.') {
    words = words_of(sentence)
    if words.first() is some("you" | "it" | "yours") {
      expect not words.any(word => word is "win" | "wins" | "won" | "beat" | "beats" | "cuts")
      expect not sentence.contains("you cut")
    }
  }
}
