// Reads the lines of a flow file. Whether a code names a real note is left to the graph.
import unicode
import ./mistakes { Invalid, Mistake, Mistakes }
import ./names
import ./order { Order }
import ./strays
import ./syntax { Code, Span }

pub table Relation | verb: Str {
  answers          | "answer"
  repeats          | "repeat"
}

pub type Target = span(Span) | group(Text)
pub data Link { relation: Relation, target: Target }
pub data Note { line: Int, code: Code, links: List<Link>, text: Text }
pub data Group { line: Int, name: Text, members: List<Span> }
pub data Flow { order: Order, notes: List<Note>, groups: List<Group> }

pub fn decode(input: [u8]) -> Str {
  if input.utf8() is some(text) { return text }

  index = input.split('\n').list().find_where(line => line.utf8() is none)
    else panic("a line break is never part of a longer character")
  fail Mistakes { all: [Mistake { line: index + 1, message: "this line isn't UTF-8 text" }] }
}

pub fn parse(text: Str) -> Flow {
  var speaking_order: Order? = none, has_order_line = false
  var notes = List<Note>(), groups = List<Group>(), mistakes = List<Mistake>()
  for index, written in text.lines() {
    line = index + 1
    content = unicode.trim(written)
    {
      refuse_line_breaks(content)
      if content.is_empty() or content.starts_with("#") { continue }

      (head, some(body)) = content.cut(':') else fail Invalid {
        message: "expected codes, a colon and text, as in '1NC.1 >1AC.2: no link'",
      }

      match syntax.words(head) {
        [keyword] if keyword.equals_no_case_ascii("order") => {
          if has_order_line { fail Invalid { message: "the order is given twice" } }
          has_order_line = true
          speaking_order = order.parse(body)
        }
        [keyword, ..] if keyword.equals_no_case_ascii("group") => {
          groups.push(parse_group(line, syntax.words(head)[1..], body))
        }
        codes => notes.push(parse_note(line, codes, body))
      }
    } catch Invalid { message } {
      mistakes.push(Mistake { line, message })
    }
  }

  if not has_order_line {
    mistakes.insert(0, Mistake { line: 1, message: "no speaking order: add 'order: policy', say" })
  }

  // Such a link would be lost without a word, and its point reported as dropped.
  known = strays.Names(speaking_order, groups.map(group => group.name[..]))
  for note in notes {
    if known.find_link(note.text) is some(link) {
      message = "'{link}' is in the note's text: links go before the colon"
      mistakes.push(Mistake { line: note.line, message })
    }
  }

  if speaking_order is some(order) and mistakes.is_empty() { return Flow { order, notes, groups } }
  fail Mistakes { all: mistakes.sorted_by(mistake => mistake.line) }
}

// What looks like the next line would otherwise be lost in this one's text or comment.
fn refuse_line_breaks(line: Str) {
  for c in line.chars {
    if c is '\r' | '\u{b}' | '\u{c}' | '\u{85}' | '\u{2028}' | '\u{2029}' {
      code = Int(c).hex(4).upper_ascii()
      fail Invalid {
        message: "this line holds U+{code}, which may look like a line break: use a plain one",
      }
    }
  }
}

fn parse_group(line: Int, heading: [Str], body: Str) -> Group {
  members = syntax.words(body)
  if heading is [name] and is_group_name(name) and not members.is_empty() {
    return Group { line, name, members: members.map(word => read_span(word)) }
  }

  fail Invalid { message: "a group has a name and its points, as in 'group econ: 1AC.1-3 1AC.5'" }
}

// A bare number, as in >1AC.1,3, is a slip and not a name.
fn is_group_name(word: Str) -> Bool { names.is_valid(word) and names.has_letter(word) }

fn parse_note(line: Int, codes: [Str], body: Str) -> Note {
  first = codes.first() else fail Invalid { message: "a note starts with its code, such as 1AC.1" }
  code = syntax.parse_code(first)
    else fail Invalid { message: "can't read '{first}': a note's code looks like 1AC.1" }

  Note { line, code, links: parse_links(codes[1..]), text: unicode.trim(body) }
}

// Each > or ^ applies to all of the codes up to the next one.
fn parse_links(codes: [Str]) -> List<Link> {
  var links = List<Link>(), current: Relation? = none, is_target_due = false
  for word in codes {
    (sign, rest) = cut_sign(word)
    if sign is not none {
      if is_target_due { break }
      current = sign
    }

    is_target_due = rest.is_empty()
    if is_target_due { continue }

    relation = current
      else fail Invalid { message: "put > (answers) or ^ (repeats) before '{word}'" }
    links.push(Link { relation, target: parse_target(rest) })
  }

  if is_target_due { fail Invalid { message: "a > or ^ has no point after it" } }
  links
}

fn cut_sign(word: Str) -> (Relation?, Str) {
  if word.strip_prefix(">") is some(rest) { return (:answers, rest) }
  if word.strip_prefix("^") is some(rest) { return (:repeats, rest) }
  (none, word)
}

fn parse_target(word: Str) -> Target {
  if is_group_name(word) { :group(word) } else { :span(read_span(word)) }
}

fn read_span(word: Str) -> Span {
  syntax.parse_span(word) else fail Invalid {
    message: "can't read '{word}': a point looks like 1AC.1, and a range like 1AC.1-3",
  }
}
