// Guesses from its spelling whether a name is in a group.
import ./names/phrases { Words, between_sides }
import ./names/remarks { is_numbering }

const space = ascii_set(" ")

// A Latin name begins with its group and an English name ends with it. These English groups also
// begin the names of unrelated things, and a sedge warbler is no sedge.
const everyday_words = """
  alder ant apple ash aspen barley bat bean bee beech beetle bell birch bird bracken bramble broom
  buckthorn bulrush bumblebee butterfly cabbage cherry clover crab crane cricket crow cuckoo curlew
  deer dock dog duck eagle eel elder elm fern finch fish fly fox frog fungus goat goose gorse grass
  grasshopper gull hare hawk hawthorn hazel heath heather holly hornet horse ivy juniper larch
  lichen lily lime lizard magpie maple mint mole moss moth mouse nettle oak orchid owl pea pigeon
  pine plantain poplar poppy privet ragwort rat reed rose rush sallow sedge snail snake snipe sorrel
  sparrow speedwell spider spruce spurge swallow sycamore thistle thrush toad tree turtle vetch
  violet wasp willow woodpecker worm
  """

// Some common groups have members whose names don't mention them. These are the last words of such
// English names, and the first words of such Latin ones.
table kin_of(group: Str) -> (Str, Str) {
  "bat"         => ("barbastelle noctule pipistrelle serotine", "myotis nyctalus pipistrellus plecotus")
  "bee"         => ("bumblebee honeybee", "andrena apis bombus")
  "bumblebee"   => ("", "bombus")
  "corvid"      => ("chough crow jackdaw jay magpie raven rook", "corvus")
  "deer"        => ("muntjac", "")
  "dragonfly"   => ("chaser darter hawker skimmer", "aeshna anax libellula sympetrum")
  "duck"        => ("eider gadwall goldeneye mallard pintail pochard shoveler teal wigeon", "anas aythya")
  "finch"       => ("brambling bullfinch chaffinch goldfinch greenfinch linnet redpoll siskin", "")
  "gull"        => ("kittiwake", "larus")
  "oak"         => ("", "quercus")
  "pigeon"      => ("dove woodpigeon", "columba")
  "pipistrelle" => ("", "pipistrellus")
  "raptor"      => ("buzzard eagle falcon goshawk harrier hobby kestrel kite peregrine sparrowhawk", "")
  "rush"        => ("", "juncus")
  "sedge"       => ("", "carex")
  "thrush"      => ("blackbird fieldfare redwing", "turdus")
  "wader"       => ("curlew dunlin godwit lapwing oystercatcher plover redshank sandpiper snipe", "")
  "warbler"     => ("blackcap chiffchaff whitethroat", "acrocephalus phylloscopus")
  "willow"      => ("osier sallow", "salix")
  else          => ("", "")
}

// A group with a slash has the members of each side. A name with one is only in a group if every
// side is, or else a frog would cover "Toad sp." by way of "Common frog/Common toad".
pub fn suggests(member_words: Words, group_words: Words) -> Bool {
  name = Str(member_words)
  group = Str(group_words)
  if not name.contains(between_sides) and not group.contains(between_sides) {
    return is_named_for(name, group)
  }

  // "Pipistrelle (45/55 kHz)" is exact, and covers the same words without their brackets.
  if has_same_letters(name, group.replace(between_sides, "/")) { return true }
  offered = filled_sides(group).flatten()
  filled_sides(name).all(ways => ways.any(way => offered.any(side => is_named_for(way, side))))
}

// The ways to read each side. One that's a single word borrows the rest of its name from the end of
// the last side, as in "Common/Soprano pipistrelle", or the start of the first, as in "Carex
// nigra/acuta". Nothing says how much, so it's read with each number of words.
fn filled_sides(name: Str) -> List<List<Text>> {
  sides = name.split_text(between_sides)
  (first, last) = (sides[0], sides[sides.size - 1])
  sides.map(side => {
    ways = spaces_in(last).map(at => "{side}{last[at..]}")
      + spaces_in(first).map(at => "{first[..at]} {side}")
    if side.has(' ') or ways.is_empty() { [Text(side)].list() } else { ways }
  })
}

fn spaces_in(text: Str) -> List<Int> {
  List.filled_by(text.size, at => at).filter(at => text.bytes[at] == ' ')
}

fn is_named_for(name: Str, group: Str) -> Bool {
  is_worded_as(name, group) or (without_number(name) is some(own) and is_worded_as(own, group))
}

// The group that a numbered species is named after, which is "moss" for "moss sp 1".
fn without_number(name: Str) -> Str? {
  (rest, tag) = name.cut_last(' ')
  own = rest.strip_suffix(" sp") else try rest.strip_suffix(" species")
  if is_numbering(try tag) { own } else { none }
}

fn is_worded_as(name: Str, group: Str) -> Bool {
  if has_same_letters(name, group) or name.ends_with(" {group}") { return true }
  if name.starts_with("{group} ") and not has_word(everyday_words, group) { return true }

  (last_words, first_words) = kin_of(group)
  has_word(last_words, name.cut_last(' ').1 else name) or has_word(first_words, name.cut(' ').0)
}

// So Woodpigeon covers "Wood pigeon?". This is asked of every name and group, so it makes no keys.
fn has_same_letters(first: [u8], second: [u8]) -> Bool {
  var left = 0, right = 0
  loop {
    (left, right) = (first.skip(left, space), second.skip(right, space))
    if first.get(left) != second.get(right) { return false }
    if left == first.size { return true }
    (left, right) = (left + 1, right + 1)
  }
}

fn has_word(text: Str, word: Str) -> Bool { text.words().list().has(word) }
