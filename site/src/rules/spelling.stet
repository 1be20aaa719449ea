// Guesses from its spelling whether a name is in a group. Both are given as keys (see names.stet).
import ./names

// A Latin name begins with its group and an English name ends with it. These English groups also
// begin the names of unrelated things, and a sedge warbler is no sedge.
const everyday_words = """
  alder ant apple ash aspen barley bat bean bee beech beetle bell birch bird bracken bramble broom
  buckthorn bulrush bumblebee butterfly cabbage cherry clover crab crane cricket crow cuckoo curlew
  deer dock dog duck eagle eel elder elm fern finch fish fly fox frog fungus goat goose gorse grass
  grasshopper gull hare hawk hawthorn hazel heath heather holly hornet horse ivy juniper larch
  lichen lily lime lizard magpie maple mint mole moss moth mouse nettle oak orchid owl pea pigeon
  pine plantain poplar poppy privet ragwort rat reed rose rush sallow sedge snail snake snipe sorrel
  sparrow speedwell spider spruce spurge swallow sycamore thistle thrush toad tree turtle vetch
  violet wasp willow woodpecker worm
  """

// Some common groups have members whose names don't mention them. These are the last words of such
// English names, and the first words of such Latin ones.
table kin_of(group: Str) -> (Str, Str) {
  "bat"         => ("barbastelle noctule pipistrelle serotine", "myotis nyctalus pipistrellus plecotus")
  "bee"         => ("bumblebee honeybee", "andrena apis bombus")
  "bumblebee"   => ("", "bombus")
  "corvid"      => ("chough crow jackdaw jay magpie raven rook", "corvus")
  "deer"        => ("muntjac", "")
  "dragonfly"   => ("chaser darter hawker skimmer", "aeshna anax libellula sympetrum")
  "duck"        => ("eider gadwall goldeneye mallard pintail pochard shoveler teal wigeon", "anas aythya")
  "finch"       => ("brambling bullfinch chaffinch goldfinch greenfinch linnet redpoll siskin", "")
  "gull"        => ("kittiwake", "larus")
  "oak"         => ("", "quercus")
  "pigeon"      => ("dove woodpigeon", "columba")
  "pipistrelle" => ("", "pipistrellus")
  "raptor"      => ("buzzard eagle falcon goshawk harrier hobby kestrel kite peregrine sparrowhawk", "")
  "rush"        => ("", "juncus")
  "sedge"       => ("", "carex")
  "thrush"      => ("blackbird fieldfare redwing", "turdus")
  "wader"       => ("curlew dunlin godwit lapwing oystercatcher plover redshank sandpiper snipe", "")
  "warbler"     => ("blackcap chiffchaff whitethroat", "acrocephalus phylloscopus")
  "willow"      => ("osier sallow", "salix")
  else          => ("", "")
}

pub fn suggests(key: Str, group: Str) -> Bool {
  is_worded_as(key, group) or (without_number(key) is some(own) and is_worded_as(own, group))
}

// The group that a numbered species is named after, which is "moss" for "moss sp 1".
fn without_number(key: Str) -> Str? {
  (rest, tag) = key.cut_last(' ')
  own = rest.strip_suffix(" sp") else try rest.strip_suffix(" species")
  if names.is_numbering(try tag) { own } else { none }
}

fn is_worded_as(key: Str, group: Str) -> Bool {
  if key == group or key.ends_with(" {group}") { return true }
  if key.starts_with("{group} ") and not has_word(everyday_words, group) { return true }

  (last_words, first_words) = kin_of(group)
  has_word(last_words, key.cut_last(' ').1 else key) or has_word(first_words, key.cut(' ').0)
}

fn has_word(text: Str, word: Str) -> Bool { text.words().list().has(word) }
