// The speaking order: who gives each speech, and when the other side can next answer it.
import unicode
import ./mistakes { Invalid }
import ./names

pub data Speech { name: Text, side: Text }

// Elsewhere, a speech is identified by its position in `speeches`.
pub type Order { pub readonly speeches: List<Speech>, positions: Map<Text, Size> }
  // There's no third side, so all of a turn's speeches are one side's.
  claim every a in @speeches {
    every b in @speeches {
      every c in @speeches { a.side == b.side or b.side == c.side or a.side == c.side }
    }
  }

  // Each speech is found by its own name, and no other name finds anything.
  claim every at, speech in @speeches { @positions.get(names.key(speech.name)) == at }
  claim every key, at in @positions { at < @speeches.size and names.key(@speeches[at].name) == key }

// One chance to answer: the speeches that one side gives in a row, from `first` to `last`.
pub data Turn { first: Int, last: Int }

pub fn Turn.has(self, speech: Int) -> Bool { @first <= speech <= @last }

table Preset | speeches: Str {
  policy     | "1AC=aff 1NC=neg 2AC=aff 2NC=neg 1NR=neg 1AR=aff 2NR=neg 2AR=aff"
  ld         | "1AC=aff 1NC=neg 1AR=aff 2NR=neg 2AR=aff"
}

// Reads a preset's name, or a list such as "PM=gov LO=opp".
pub fn parse(text: Str) -> Order {
  preset = parse_preset(text)
  entries = unicode.words(if preset is some(known) { known.speeches } else { text })
  var speeches = List<Speech>(), positions = Map<Text, Size>(), sides = Map<Text, Text>()
  for entry in entries {
    invariant every speech in speeches {
      any _, known in sides { known == speech.side }
    }

    (name, side) = parse_entry(entry)
    if positions.has(names.key(name)) { fail Invalid { message: "the order lists {name} twice" } }

    // A side keeps the spelling that it first had.
    spelling = copy sides.get_or_insert(names.key(side), side)
    positions[names.key(name)] = speeches.size
    speeches.push(Speech { name, side: spelling })
  }

  if sides.size != 2 {
    fail Invalid { message: "the order needs exactly two sides, but has {sides.size}" }
  }

  spec both = sides.values()
  prove every speech in speeches { speech.side == both[0] or speech.side == both[1] }
  Order { speeches, positions }
}

// Returns none if the order doesn't begin with a preset's name. Nothing may follow one.
fn parse_preset(text: Str) -> Preset? {
  words = unicode.words(text)
  preset = try Preset.from_name((try words.first()).lower_ascii())
  if words.get(1) is some(next) { fail unreadable(next) }
  preset
}

fn parse_entry(entry: Str) -> (Str, Str) {
  if entry.cut('=') is (name, some(side)) and names.is_valid(name) and names.is_valid(side) {
    return (name, side)
  }

  fail unreadable(entry)
}

fn unreadable(word: Str) -> Invalid {
  Invalid { message: "can't read '{word}': the order is policy, ld, or a list like PM=gov LO=opp" }
}

pub fn Order.find(self, name: Str) -> Size? {
  claim if result is some(found) { found < @speeches.size }
  claim every at, speech in @speeches {
    (result == at) == (names.key(speech.name) == names.key(name))
  }

  @positions.get(names.key(name))
}

pub fn Order.side(self, speech: Int) -> Str { @speeches[speech].side }

// The side that speaks first comes first.
pub fn Order.sides(self) -> List<Text> {
  claim every speech in @speeches { result.has(speech.side) }
  claim result.all_distinct(side => side)

  Set.of(@speeches.map(speech => speech.side)).keys()
}

// Is this the last speech that its side gives?
pub fn Order.is_final(self, speech: Int) -> Bool {
  require 0 <= speech < @speeches.size
  claim result == every later in speech + 1..@speeches.size { @side(later) != @side(speech) }

  for later in speech + 1..@speeches.size {
    if @side(later) == @side(speech) { return false }
  }

  true
}

// Returns the whole of the turn that a speech is in.
pub fn Order.turn_of(self, speech: Int) -> Turn {
  require 0 <= speech < @speeches.size
  claim 0 <= result.first <= speech <= result.last < @speeches.size
    and (every inside in result.first..=result.last { @side(inside) == @side(speech) })
    and (result.first == 0 or @side(result.first - 1) != @side(speech))
    and (result.last + 1 == @speeches.size or @side(result.last + 1) != @side(speech))

  var first = speech
  while first > 0 and @side(first - 1) == @side(speech) { first -= 1 }
  Turn { first, last: @end_of_turn(speech) }
}

fn Order.end_of_turn(self, speech: Int) -> Int {
  require 0 <= speech < @speeches.size
  claim speech <= result < @speeches.size
    and (every inside in speech..=result { @side(inside) == @side(speech) })
    and (result + 1 == @speeches.size or @side(result + 1) != @side(speech))

  var last = speech
  while last + 1 < @speeches.size and @side(last + 1) == @side(speech) { last += 1 }
  last
}

// Does the list have the turn of each speech? Then each turn is followed by the other side's next.
pub spec fn Order.has_turns(self, turns: [Turn]) -> Bool {
  turns.size == @speeches.size
    and (every speech, turn in turns { turn == @turn_of(speech) })
    and (every turn in turns {
      every inside in turn.first..=turn.last { turns[inside] == turn }
    })
    and every speech, turn in turns { @next_turn(speech) == turns.get(turn.last + 1) }
}

// Returns the turn of each speech, for a caller that needs many of them.
pub fn Order.turns(self) -> List<Turn> {
  claim @has_turns(result)

  var turns = List<Turn>()
  while turns.size < @speeches.size {
    invariant turns.size <= @speeches.size
    invariant every speech, done in turns { done == @turn_of(speech) }

    turn = @turn_of(turns.size)
    turns.grow_to(turn.last + 1, turn)
  }

  turns
}

// Returns the other side's next chance to answer a speech, or none if it doesn't speak again.
pub fn Order.next_turn(self, speech: Int) -> Turn? {
  require 0 <= speech < @speeches.size
  claim (result is none) == every later in speech..@speeches.size { @side(later) == @side(speech) }
  claim if result is some(turn) {
    speech < turn.first <= turn.last < @speeches.size
      and (every between in speech..turn.first { @side(between) == @side(speech) })
      and (every inside in turn.first..=turn.last { @side(inside) != @side(speech) })
      and (turn.last + 1 == @speeches.size or @side(turn.last + 1) == @side(speech))
  }

  first = @end_of_turn(speech) + 1
  if first == @speeches.size { return none }

  Turn { first, last: @end_of_turn(first) }
}
