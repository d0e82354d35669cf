// Reads and writes lists of tubes, such as "1041-1044, A07".
import ../rules/entry { Name }

// A longer run is likelier to be a slip of the finger than a real bag.
const max_run = 500

pub type Mistake = not_a_number(Text) | bad_run(Text) | long_run(Text)

pub fn Mistake.explain(self) -> Text {
  match self {
    :not_a_number(word) => "“{word}” isn't a tube number. Use digits, or letters and digits."
    :bad_run(word) => "“{word}” isn't a run of tubes. Write both ends in full, as in 1041-1044."
    :long_run(word) => "“{word}” is more than {max_run} tubes. Check both ends."
  }
}

// Returns each tube once, in the order given.
pub fn parse(typed: Str) -> List<Name> {
  var text = typed.upper_ascii().replace("–", "-").replace(",", " ").replace(";", " ")
  text = text.words().list().join(" ").replace(" -", "-").replace("- ", "-")

  var tubes = List<Name>()
  for word in text.words() {
    for tube in expand(word) {
      if not tubes.has(tube) { tubes.push(tube) }
    }
  }

  tubes
}

fn expand(word: Str) -> List<Name> {
  (first, some(last)) = word.cut('-') else return [checked(word)]
  from = Label.read(first) else fail Mistake.bad_run(word)
  to = Label.read(last) else fail Mistake.bad_run(word)
  if to.number < from.number or from.with_number(to.number) != last { fail Mistake.bad_run(word) }
  if to.number - from.number >= max_run { fail Mistake.long_run(word) }
  List.filled_by(to.number - from.number + 1, i => from.with_number(from.number + i))
}

fn checked(word: Str) -> Name {
  is_plain = word.bytes.all(c => c is '0'..='9' | 'A'..='Z') and word.bytes.any(c => c.is_digit())
  if not is_plain { fail Mistake.not_a_number(word) }
  word
}

// A label that can be counted from, which is some letters and then a number that's `width` long.
type Label { letters: Text, number: Int, width: Size }

fn Label.read(text: Str) -> Label? {
  split = try text.bytes.find_where(c => c is not 'A'..='Z')
  digits = text[split..]
  if digits.size > 18 { return none }
  Label { letters: text[..split], number: Int(try digits.parse_digits(10)), width: digits.size }
}

fn Label.with_number(self, number: Int) -> Name { "{@letters}{number.zero_pad(@width)}" }

fn follows(tube: Str, previous: Str) -> Bool {
  Label.read(previous) is some(label) and label.with_number(label.number + 1) == tube
}

// Writes neighbors as a run.
pub fn summarize(tubes: [Name]) -> Text {
  var runs = List<Text>(), first = 0
  for i, tube in tubes {
    if i + 1 < tubes.size and follows(tubes[i + 1], tube) and i + 1 - first < max_run { continue }
    runs.push(if i == first { tube } else { "{tubes[first]}–{tube}" })
    first = i + 1
  }

  runs.join(", ")
}
