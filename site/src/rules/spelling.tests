import ./helpers { reading }
import ./names

// Every English group that the guess knows, and some that it doesn't.
fn group_names() -> List<Text> {
  everyday_words.words().list().map(word => Text(word))
    + ["carex", "myotis", "pipistrelle", "large gull", "sedge warbler", "warbler"]
}

test "a numbered species is in just the groups that it would be in without its number" {
  for own in group_names() {
    for tag in ["sp. 1", "sp.12", "sp A", "sp. α (wet)", "species B"] {
      numbered = reading("{own} {tag}").words
      expect group_names().filter(group => suggests(numbered, Words(group)))
        == group_names().filter(group => suggests(Words(own), Words(group)))
    }
  }
}

type Letters = List<Bool?> where it.size <= 5

test "two names have the same letters just if they have the same key" (drawn: [Letters; 2]) {
  texts = drawn.map(it => it.map(letter => letter.map(a => if a { "a" } else { "é" }) else " "))
  (first, second) = (texts[0].join(""), texts[1].join(""))
  expect has_same_letters(first, second)
    == (names.key_of(Words(first)) == names.key_of(Words(second)))
}
