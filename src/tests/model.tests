// A slow, plain model of the rules, which shares no code with the program. It makes up rounds,
// writes them as flow files, and works out their whole reports and ballots.
import random

// A note. Its links are positions in `Round.notes`, which is in speaking order.
data Jotting { speech: Int, number: Int, text: Text, answers: List<Int>, repeats: List<Int> }

pub type Round { sides: List<Text>, notes: List<Jotting>, through: Int? = none }

// Some of these look like codes, comments or headings, but none is one.
const texts: List<Text> = ["", "plan", "order: ld", "#1, see S0.1", ">50% of café ^ > S0 > g3"]

pub fn make_round(edit rng: random.Rng) -> Round {
  var round = Round { sides: [], notes: [] }
  while round.sides.size < 2 or not round.sides.has("con") or rng.below(5) > 0 {
    previous = round.sides.last() else "con"
    keeps_floor = round.sides.size > 0 and rng.below(4) == 0
    round.sides.push(if (previous == "pro") == keeps_floor { "pro" } else { "con" })
    if round.sides.size >= 9 and round.sides.has("con") { break }
  }

  for speech, side in round.sides {
    // Numbers have gaps, and may pass 9, where they no longer sort as text does.
    var number = [0, 1, 8][rng.below(3)]
    for _ in 0..rng.below(5) {
      text = texts[rng.below(texts.size)]
      var note = Jotting { speech, number, text, answers: [], repeats: [] }
      number += if rng.below(4) == 0 { 2 } else { 1 }
      for at, other in round.notes {
        odds = if speech - other.speech <= 2 { 3 } else { 9 }
        if other.speech == speech or rng.below(odds) > 0 { continue }
        if round.sides[other.speech] == side {
          note.repeats.push(at)
        } else {
          note.answers.push(at)
        }
      }

      round.notes.push(note)
    }
  }

  round
}

pub fn Round.speech_count(self) -> Int { @sides.size }

// The round as it stood when a speech ended.
pub fn Round.so_far(self, through: Int) -> Round {
  Round { sides: @sides, notes: @notes.filter(note => note.speech <= through), through }
}

fn Round.is_to_come(self, speech: Int) -> Bool { @through is some(through) and through < speech }

// The lines are shuffled, and each is written in one of the ways that mean the same.
pub fn Round.lines(self, edit rng: random.Rng) -> List<Text> {
  order = List.filled_by(@sides.size, speech => "S{speech}={@sides[speech]}").join(" ")
  var lines: List<Text> = ["order: {order}", "", "# S0.1 >S1.1: a comment"]
  for at, note in @notes {
    var links = List<Text>()
    for (sign, targets) in [("^", note.repeats), (">", note.answers)] {
      // The two parts may overlap, since naming a point twice is the same as naming it once.
      end = rng.below(targets.size + 1)
      for part in [targets[..end], targets[rng.below(end + 1)..]] {
        if part.is_empty() { continue }

        name = "g{lines.size}"
        lines.push("group {any_case(name, edit rng)}: {@spans(part, edit rng)}")
        target = if rng.below(3) == 0 { any_case(name, edit rng) } else { @spans(part, edit rng) }
        links.push("{sign}{["", " "][rng.below(2)]}{target}")
      }
    }

    rng.shuffle(edit links)
    lines.push("{any_case(@code(at), edit rng)} {links.join(" ")}: {note.text}")
  }

  rng.shuffle(edit lines)
  lines
}

pub fn Round.file(self, edit rng: random.Rng) -> Text {
  @lines(edit rng).join(["\n", "\r\n"][rng.below(2)])
}

// Writes the round with one more note, whose link is chosen with no regard for the rules. Returns
// the file, and the errors that it should get.
pub fn Round.file_with_random_link(self, edit rng: random.Rng) -> (Text, List<Text>) {
  from = rng.below(@sides.size)
  (to, first) = if rng.choice(@notes) is some(note) and rng.below(5) > 0 {
    (note.speech, note.number)
  } else {
    (rng.below(@sides.size), rng.below(12))
  }

  last = first + [0, 0, 1, 2][rng.below(4)]
  span = "S{to}.{first}-{last}"
  is_answer = rng.below(2) == 0
  is_grouped = rng.below(2) == 0
  note_line =
    "S{from}.99 {if is_answer { ">" } else { "^" }}{if is_grouped { "extra" } else { span }}:"
  span_line = if is_grouped { "group extra: {span}" } else { note_line }

  var lines = @lines(edit rng)
  lines.push(note_line)
  lines.push_unique(span_line)
  rng.shuffle(edit lines)
  file = lines.join("\n")
  for number in first..=last {
    if not @notes.any(note => note.speech == to and note.number == number) {
      return (
        file,
        [error_at(lines, span_line, "S{to}.{number} is missing: no note has that code")],
      )
    }
  }

  reason = @objection(from, is_answer, to) else return (file, [])
  verb = if is_answer { "answer" } else { "repeat" }
  (file, [error_at(lines, note_line, "S{from}.99 can't {verb} S{to}.{first}: {reason}")])
}

// Writes the round with one more note, which has a link in its text. The link is in any form that
// would work before the colon. Returns the file, and the note's line.
pub fn Round.file_with_link_in_text(self, edit rng: random.Rng) -> (Text, Int) {
  span = "S{rng.below(@sides.size)}.{rng.below(12)}{["", "-12"][rng.below(2)]}"
  is_grouped = rng.below(2) == 0
  gap = ["", "", " ", "\t "][rng.below(4)]
  target = any_case(if is_grouped { "stray" } else { span }, edit rng)
  link = "{[">", "^"][rng.below(2)]}{gap}{target}"

  // A sign that stands between a word and a group's name is prose, as in "warming > econ".
  var leads: List<Text> = ["", " ", " (", " “", " *"]
  if gap.is_empty() or not is_grouped { leads.append(["no link ", "no link,", "see: ("]) }
  if not is_grouped { leads.append(["no link", "no link -"]) }
  tails: List<Text> = ["", " no link", ", S0.1", ".", ": no link", ")", "”", "—no", "'s", "/2", "^"]
  note_line = "S1.99:{leads[rng.below(leads.size)]}{link}{tails[rng.below(tails.size)]}"

  var lines = @lines(edit rng) + [note_line, "group stray: {span}"]
  rng.shuffle(edit lines)
  index = lines.find(note_line) else panic("the line was just added")
  (lines.join("\n"), index + 1)
}

fn Round.objection(self, from: Int, is_answer: Bool, to: Int) -> Text? {
  if to > from { return "it comes in a later speech" }
  if to == from { return "it's in the same speech" }
  if is_answer and @sides[to] == @sides[from] { return "it's the same side's point (^ repeats it)" }
  if not is_answer and @sides[to] != @sides[from] {
    return "it's the other side's point (> answers it)"
  }

  none
}

fn error_at(lines: [Text], line: Text, message: Str) -> Text {
  index = lines.find(line) else panic("the line was just added")
  "{index + 1}: {message}"
}

fn any_case(word: Str, edit rng: random.Rng) -> Text {
  if rng.below(2) == 0 { word.lower_ascii() } else { word.upper_ascii() }
}

fn Round.code(self, at: Int) -> Text { "S{@notes[at].speech}.{@notes[at].number}" }
fn Round.codes(self, notes: [Int]) -> Text { notes.map(at => @code(at)).join(", ") }

// Writes notes as codes, and joins most runs of them into ranges.
fn Round.spans(self, notes: [Int], edit rng: random.Rng) -> Text {
  var runs = List<(Int, Int)>()
  for at in notes {
    is_next = runs.last() is some((_, last))
      and @notes[last].speech == @notes[at].speech
      and @notes[last].number + 1 == @notes[at].number
    if is_next and rng.below(4) > 0 { runs[runs.size - 1].1 = at } else { runs.push((at, at)) }
  }

  var words = List<Text>()
  for (first, last) in runs {
    end: Text = if first == last and rng.below(4) > 0 { "" } else { "-{@notes[last].number}" }
    words.push(any_case(@code(first), edit rng) + end)
  }

  rng.shuffle(edit words)
  words.join([" ", ",", ", ", "\t"][rng.below(4)])
}

fn Round.select(self, is_wanted: fn(Int) -> Bool) -> List<Int> {
  List.filled_by(@notes.size, at => at).filter(is_wanted)
}

fn Round.is_final(self, speech: Int) -> Bool { not @sides[speech + 1..].has(@sides[speech]) }

// How many times the side has changed by this speech.
fn Round.turn_number(self, speech: Int) -> Int {
  List.filled_by(speech, before => @sides[before] != @sides[before + 1]).count(changed => changed)
}

// The speeches that come after exactly one change of side.
fn Round.chance(self, at: Int) -> List<Int> {
  var changes = 0, speeches = List<Int>()
  for speech in @notes[at].speech + 1..@sides.size {
    if @sides[speech] != @sides[speech - 1] { changes += 1 }
    if changes == 1 { speeches.push(speech) }
  }

  speeches
}

fn Round.says(self, at: Int, point: Int) -> Bool {
  note = @notes[at]
  if at != point { return note.repeats.any(other => @says(other, point)) }

  speeches_against = @sides[note.speech..].count(side => side != @sides[note.speech])
  is_too_late = @is_final(note.speech) or speeches_against == 1
  note.repeats.is_empty() or (not note.answers.is_empty() and not is_too_late)
}

// Does the note at `at` answer `point` for the note `owner`?
fn Round.meets(self, at: Int, owner: Int, point: Int) -> Bool {
  links = @notes[at].answers
  named = links.filter(other => @says(other, point))
  if not links.has(owner) and named.any(other => @notes[other].speech == @notes[owner].speech) {
    return @carries_link(at, owner)
  }

  @carries(at, owner, point) or (not named.is_empty() and not @is_final(@notes[at].speech))
}

fn Round.carries_link(self, at: Int, to: Int) -> Bool {
  @notes[at].repeats.any(other => @notes[other].answers.has(to) or @carries_link(other, to))
}

fn Round.carries(self, at: Int, owner: Int, point: Int) -> Bool {
  @notes[at].repeats.any(other => @meets(other, owner, point))
}

// Returns the headings that a note goes under, and the remarks below it.
fn Round.describe(self, at: Int) -> (List<Text>, List<Text>) {
  note = @notes[at]
  var headings = List<Text>(), remarks = List<Text>()
  if not note.repeats.is_empty() { remarks.push("repeats {@codes(note.repeats)}") }

  turn_notes = @select(other => @turn_number(@notes[other].speech) == @turn_number(note.speech))
  fresh = note.answers.filter(target => {
    points = @select(point => @says(target, point))
    not points.any(point => @carries(at, target, point))
      or not points.all(point => turn_notes.any(other => @meets(other, target, point)))
  })

  if @is_final(note.speech) and not fresh.is_empty() {
    headings.push("Disallowed")
    remarks.push("disallowed: new response to {@codes(fresh)} in a final speech")
    if note.repeats.is_empty() { return (headings, remarks) }
  }

  chance = @chance(at)
  if chance.is_empty() { return (headings + ["No speech left to answer"], remarks) }
  if chance.all(speech => @is_to_come(speech)) { return (headings + ["Still to answer"], remarks) }

  points = @select(point => @says(at, point))
  replies = @select(other => points.any(point => @meets(other, at, point)))
  timely = replies.filter(other => chance.has(@notes[other].speech))
  missed = points.filter(point => not timely.any(other => @meets(other, at, point)))
  if missed.is_empty() {
    by = timely.map(other => {
      named = @notes[other].answers
      is_grouped = named.has(at) and named.any(each => each != at)
      @code(other) + if is_grouped { " (grouped)" } else { "" }
    })

    return (headings + ["Covered"], remarks + ["covered by {by.join(", ")}"])
  }

  if not timely.is_empty() {
    remarks.push("answered only in part by {@codes(timely)}")
    remarks.push("left unanswered: {@codes(missed)}")
  }

  // A turn that's half given hasn't been passed up.
  if chance.any(speech => @is_to_come(speech)) { return (headings + ["Still to answer"], remarks) }

  late = replies.filter(other => {
    chance.all(speech => speech < @notes[other].speech)
      and missed.any(point => @meets(other, at, point))
  })

  if not late.is_empty() { remarks.push("answered later by {@codes(late)}") }
  side = @sides[chance[0]]
  too_late = missed.filter(point => {
    speeches = List.filled_by(@sides.size, speech => speech)[@notes[point].speech..]
    speeches.all(speech => @sides[speech] != side or @is_final(speech))
  })

  if not too_late.is_empty() {
    which: Text = if too_late == [at] { "" } else { ": {@codes(too_late)}" }
    remarks.push("first made after {side}'s last chance for a new response{which}")
  }

  (headings + ["Dropped by {side}"], remarks)
}

fn Round.overview(self) -> Text {
  speeches = List.filled_by(@sides.size, speech => speech)
  var text = "Order: {speeches.map(speech => "S{speech}").join(" ")}\n"
  if @through is some(through) { text.add("Through: S{through}\n") }

  given = speeches.filter(speech => not @is_to_come(speech))
  silent = given.filter(speech => @notes.all(note => note.speech != speech))
  if not silent.is_empty() {
    text.add("No notes, so taken as silent: {silent.map(speech => "S{speech}").join(" ")}\n")
  }

  text
}

pub fn Round.report(self) -> Text {
  var text = @overview()
  described = List.filled_by(@notes.size, at => @describe(at))
  drops: List<Text> = ["Dropped by pro", "Dropped by con"]
  others: List<Text> = ["Disallowed", "Covered", "Still to answer", "No speech left to answer"]
  for heading in drops + others {
    if heading == "Still to answer" and @through is none { continue }

    listed = @select(at => described[at].0.has(heading))
    text.add("\n{heading}: {listed.size}\n")
    indent = if drops.has(heading) { "    " } else { "  " }
    for place, at in listed {
      if drops.has(heading) and (place == 0 or @chance(listed[place - 1]) != @chance(at)) {
        text.add("  in {@chance(at).map(speech => "S{speech}").join("/")}\n")
      }

      gap = if @notes[at].text.is_empty() { "" } else { "  " }
      text.add("{indent}{@code(at)}{gap}{@notes[at].text}\n")
      for remark in described[at].1 { text.add("{indent}    {remark}\n") }
    }
  }

  text
}

// Each turn is a list of speeches.
fn Round.turns(self) -> List<List<Int>> {
  speeches = List.filled_by(@sides.size, speech => speech)
  List.filled_by(@turn_number(@sides.size - 1) + 1, number => {
    speeches.filter(speech => @turn_number(speech) == number)
  })
}

fn turn_name(turn: [Int]) -> Text { turn.map(speech => "S{speech}").join("/") }

fn Round.only_in(self, turn: [Int], notes: [Int]) -> List<Int> {
  notes.filter(at => turn.has(@notes[at].speech))
}

fn Round.is_only_disallowed(self, at: Int) -> Bool { @describe(at).0 == ["Disallowed"] }

// Returns a point's heading on the ballot and the remarks below it, or none if it isn't listed.
fn Round.weigh(self, point: Int) -> (Text, List<Text>)? {
  makers = @select(at => @says(at, point) and not @is_only_disallowed(at))
  turns = @turns()
  var drops = List<List<Int>>()
  for number in 1..turns.size {
    due = @only_in(turns[number - 1], makers)
    replies = @select(at => turns[number].has(@notes[at].speech))
    if not due.is_empty() and due.all(owner => not replies.any(at => @meets(at, owner, point))) {
      drops.push(turns[number])
    }
  }

  first_drop = try drops.first()
  var remarks: List<Text> = ["dropped in {drops.map(turn => turn_name(turn)).join(", ")}"]
  answers = @select(at => makers.any(owner => @meets(at, owner, point)))
  earlier = answers.filter(at => first_drop.all(speech => @notes[at].speech < speech))
  later = answers.filter(at => first_drop.all(speech => @notes[at].speech > speech))
  extensions = makers.filter(at => at != point)
  if not extensions.is_empty() { remarks.push("extended by {@codes(extensions)}") }
  if not earlier.is_empty() { remarks.push("answered earlier by {@codes(earlier)}") }
  if not later.is_empty() { remarks.push("answered later by {@codes(later)}") }

  born = @notes[point].speech
  side = @sides[born]
  final_speech = @sides.find_last_where(each => each == side) else panic("the side has spoken")
  var needed = turns.filter(turn => turn[0] > born and @sides[turn[0]] == side)
  needed.push([final_speech])
  gap = needed.first_where(turn => @only_in(turn, makers).is_empty())
  if gap is some(turn) { remarks.push("let go in {turn_name(turn)}") }

  speeches = List.filled_by(@sides.size, speech => speech)[born..]
  if speeches.all(speech => @sides[speech] == side or @is_final(speech)) {
    return ("Too late to answer", remarks)
  }

  (if gap is none { "Stands for {side}" } else { "Let go by {side}" }, remarks)
}

pub fn Round.ballot(self) -> Text {
  var text = @overview()
  weighed = List.filled_by(@notes.size, at => @weigh(at))
  headings = [
    "Stands for pro", "Stands for con", "Let go by pro", "Let go by con", "Too late to answer",
  ]
  for heading in headings {
    var count = 0, lines = ""
    for at, each in weighed {
      if each is some((under, remarks)) and under == heading {
        count += 1
        gap = if @notes[at].text.is_empty() { "" } else { "  " }
        lines.add("  {@code(at)}{gap}{@notes[at].text}\n")
        for remark in remarks { lines.add("      {remark}\n") }
      }
    }

    text.add("\n{heading}: {count}\n{lines}")
  }

  text
}
