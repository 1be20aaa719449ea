import ./helpers { name }

// Every English group that the guess knows, and some that it doesn't.
fn group_names() -> List<Text> {
  everyday_words.words().list().map(word => Text(word))
    + ["carex", "myotis", "pipistrelle", "large gull", "sedge warbler", "warbler"]
}

test "a numbered species is in just the groups that it would be in without its number" {
  for own in group_names() {
    for tag in ["sp. 1", "sp.12", "sp A", "sp. α (wet)", "species B"] {
      numbered = name("{own} {tag}").key
      expect group_names().filter(group => suggests(numbered, group))
        == group_names().filter(group => suggests(own, group))
    }
  }
}
