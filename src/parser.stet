// Reads a budget from text. Its lines may come in any order, and each is one of these:
//
//   # A comment
//   title: Wirra River
//   unit: GL
//   town: Millbrook
//   Upper Wirra -> Millbrook: 120
//   storage: Upper Wirra: 1650 to 1220
import unicode
import ./budget { Budget, Flow, Kind, Place, Repeat, Volume }

pub type Problem =
  | not_utf8
  | control_character
  | odd_line_ending
  | unknown_line
  | unknown_word(Text)
  | repeated(Text)
  | bad_name
  | unknown_place(Text)
  | flows_to_itself
  | bad_volume
  | too_much_water
  | bad_storage
  | repeated_storage(Text)
  | cannot_store(Kind)
  | holds_too_much

pub type Mistake = on_line(Int, Problem) | no_flows

fn Problem.message(self) -> Text {
  match self {
    :not_utf8 => "the text isn't UTF-8"
    :control_character => "the line has a control character"
    :odd_line_ending => "a line has to end with LF or CR LF, and this has another kind of break"
    :unknown_line => "expected \"KIND: NAME\" or \"FROM -> TO: VOLUME\""
    :unknown_word(word) => {
      kinds = Kind.all.map(kind => kind.name).join(", ")
      "\"{word}\" isn't title, unit, storage or a kind of place ({kinds})"
    }
    :repeated(name) => "\"{name}\" is given twice"
    :bad_name => "a place needs a name, with no \":\" or \"->\" in it and no \"#\" at its start"
    :unknown_place(name) => "no place is named \"{name}\""
    :flows_to_itself => "a place can't flow to itself"
    :bad_volume => "a volume is a whole number, written in digits alone"
    :too_much_water => "the volumes add up to more than {Int.max_value().with_commas()}"
    :bad_storage => "expected \"storage: NAME: START to END\""
    :repeated_storage(name) => "the storage at \"{name}\" is given twice"
    :cannot_store(kind) => "an {kind.name} can't have storage"
    :holds_too_much => "a place can't hold more than {Int.max_value().with_commas()}"
  }
}

pub fn Mistake.message(self) -> Text {
  match self {
    :on_line(number, problem) => "line {number}: {problem.message()}"
    :no_flows => "the budget has no flows to draw"
  }
}

pub fn parse(input: [u8]) -> Budget {
  claim if succeeds { result.is_well_formed() and not result.flows.is_empty() }
  claim if succeeds { result.total() <= Int.max_value() }

  var reader = Reader {}, water_lines = List<(Int, Text)>()
  text = input.strip_prefix("\u{feff}") else input
  for index, bytes in text.split('\n').list() {
    {
      line = tidy(bytes)
      if line.is_empty() or line.starts_with("#") { continue }
      if is_flow(line) or is_storage(line) {
        water_lines.push((index + 1, line))
      } else {
        reader.declare(line)
      }
    } catch problem {
      fail Mistake.on_line(index + 1, problem)
    }
  }

  // Flows and storage are read last, since they may name a place that's declared below them.
  for (number, line) in water_lines {
    {
      if is_flow(line) { reader.add_flow(line, number) } else { reader.add_storage(line) }
    } catch problem {
      fail Mistake.on_line(number, problem)
    }
  }

  if reader.budget.flows.is_empty() { fail Mistake.no_flows }
  reader.budget
}

// Returns a line's words, with one space between each two.
fn tidy(bytes: [u8]) -> Text {
  text = bytes.utf8() else fail Problem.not_utf8
  if unicode.trim(text).char_list().any(is_line_break) { fail Problem.odd_line_ending }
  line = unicode.words(text).join(" ")
  if line.char_list().any(char => char.is_unsafe_to_print()) { fail Problem.control_character }
  line
}

// Editors disagree on whether these end a line, so what follows one may or may not be in a comment.
fn is_line_break(char: Char) -> Bool {
  char is '\r' | '\u{b}' | '\u{c}' | '\u{85}' | '\u{2028}' | '\u{2029}'
}

fn is_flow(line: Str) -> Bool { line.cut(':').0.contains("->") }

fn is_storage(line: Str) -> Bool { line.cut(':').0.trim().equals_no_case_ascii("storage") }

type Reader {
  budget: Budget = Budget {},
  place_by_name: Map<Text, Size> = Map(),
  flow_by_ends: Map<(Size, Size), Size> = Map(),
  first_line_by_flow: Map<Flow, Int> = Map(),
  places_with_storage: Set<Size> = Set(),
  total: Volume = 0,
}
  claim @budget.is_well_formed() and @total == @budget.total()
  claim every _, place in @place_by_name { place < @budget.places.size }

fn Reader.declare(edit self, line: Str) {
  (head, some(rest)) = line.cut(':') else fail Problem.unknown_line
  word = head.trim().lower_ascii()
  match word {
    "title" => set_once(edit @budget.title, word, rest.trim())
    "unit" => set_once(edit @budget.unit, word, rest.trim())
    else => {
      kind = Kind.from_name(word) else fail Problem.unknown_word(head.trim())
      @add_place(rest.trim(), kind)
    }
  }
}

fn set_once(edit setting: Text, word: Str, value: Str) {
  if not setting.is_empty() { fail Problem.repeated(word) }
  setting = value
}

fn Reader.add_place(edit self, name: Str, kind: Kind) {
  if not is_usable_name(name) { fail Problem.bad_name }
  key = unicode.name_key(name)
  if @place_by_name.has(key) { fail Problem.repeated(name) }
  @place_by_name[key] = @budget.places.size
  @budget.places.push(Place { name, kind })
}

// A flow from a name that began with "#" would be skipped as a comment, and its water lost.
fn is_usable_name(name: Str) -> Bool {
  not (name.is_empty() or name.starts_with("#") or name.contains(":") or name.contains("->"))
}

fn Reader.find_place(self, name: Str) -> Size {
  @place_by_name.get(unicode.name_key(name)) else fail Problem.unknown_place(name)
}

fn Reader.add_flow(edit self, line: Str, number: Int) {
  claim if succeeds { not @budget.flows.is_empty() }

  (ends, some(digits)) = line.cut(':') else fail Problem.unknown_line
  (giver, some(receiver)) = ends.cut_text("->") else fail Problem.unknown_line
  from = @find_place(giver.trim())
  to = @find_place(receiver.trim())
  if from == to { fail Problem.flows_to_itself }

  // Once the grand total fits, so does every sum of flows that the picture needs.
  volume = parse_volume(digits.trim(), :too_much_water)
  @total = @total.checked_add(volume) else fail Problem.too_much_water

  at = @flow_by_ends.get_or_insert((from, to), @budget.flows.size)
  if at == @budget.flows.size { @budget.flows.push(Flow { from, to, volume: 0 }) }
  @budget.flows[at].volume += volume

  first = @first_line_by_flow.get_or_insert(Flow { from, to, volume }, number)
  if first != number and volume > 0 { @budget.repeats.push(Repeat { line: number, first }) }
}

fn Reader.add_storage(edit self, line: Str) {
  [_, name, levels] = line.split(':').list() else fail Problem.bad_storage
  [first, word, last] = levels.words().list() else fail Problem.bad_storage
  if not word.equals_no_case_ascii("to") { fail Problem.bad_storage }
  at = @find_place(name.trim())
  kind = @budget.places[at].kind
  if not kind.may_store { fail Problem.cannot_store(kind) }
  if @places_with_storage.has(at) { fail Problem.repeated_storage(name.trim()) }

  change = parse_volume(last, :holds_too_much) - parse_volume(first, :holds_too_much)
  @total = @total.checked_add(change.abs()) else fail Problem.too_much_water
  @places_with_storage.add(at)
  if change < 0 { @budget.places[at].fall += -change } else { @budget.places[at].rise += change }
}

fn parse_volume(digits: Str, take if_too_large: Problem) -> Volume {
  if digits.is_empty() or not digits.bytes.all(byte => byte.is_digit()) { fail Problem.bad_volume }
  digits.to_int() else fail if_too_large
}
