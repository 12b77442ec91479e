// Splits a script into lines and each line into its parts, and says which characters they may hold.
part of script

const byte_order_mark = "\u{feff}"

// The text has no blank space around it.
data Line { text: Str, form: Form }

type Form =
  | blank
  | comment(note: Str)
  | opening(client: Str, title: Str)    // As in "ann: open Login fails".
  | request(client: Str, wording: Str)  // Any other request, as in "ann: close 1".
  | command                             // Any other step, as in "wait 10".

fn lines_of(script: Str) -> List<Line> {
  script.trim_prefix(byte_order_mark).split('\n').map(untrimmed => {
    text = untrimmed.trim()  // This also drops the CR of a CR LF.
    Line { text, form: form_of(text) }
  })
}

fn form_of(text: Str) -> Form {
  if text.is_empty() { return :blank }
  if text.strip_prefix("#") is some(note) { return :comment(note) }
  (name, some(rest)) = text.cut(':') else return :command

  // A person's name in an expectation may hold a colon, and a client may be called `expect`.
  if after_word("expect", name) is not none { return :command }
  (client, wording) = (name.trim(), rest.trim())
  if after_word("open", wording) is some(title) {
    :opening(client, title)
  } else {
    :request(client, wording)
  }
}

// Returns the rest of the text, if this is its first word and it has more.
fn after_word(word: Str, text: Str) -> Str? {
  if text.words().first() != word { return none }
  rest = text.trim_prefix(word).trim()
  if rest.is_empty() { none } else { rest }
}

fn Line.client(self) -> Str? {
  if @form is :opening(client, _) | :request(client, _) { client } else { none }
}

// A title or a comment's note ends its line, and is free to hold invisible characters.
fn Line.free_text_start(self) -> Int {
  @text.size - if @form is :comment(free) | :opening(_, free) { free.size } else { 0 }
}

// Control characters are refused even in free text, where one that looks like a line's end could
// hide a step. The refusal names the first invisible character that's out of place, if any.
fn Line.check_characters(self) {
  free_start = @free_text_start()
  var at = 0, has_control = false
  for char in @text.chars {
    is_control = char != '\t' and char.is_unsafe_to_print()
    if (is_control or at < free_start) and is_invisible(char) {
      kind = if is_control { "control" } else { "invisible" }
      code = Int(char).hex(4).upper_ascii()
      fail Mistake { message: "a line can't hold {kind} characters, such as U+{code}" }
    }

    if is_control { has_control = true }
    at += char.utf8_size()
  }

  if has_control {
    fail Mistake { message: "a line can't hold control characters" }
  }
}

fn is_invisible(char: Char) -> Bool {
  Int(char) > 127 and (char.is_space() or unicode.is_default_ignorable(char))
}

// A line that names this client mustn't get the blame for an invisible character on a later one.
fn as_it_reads(name: Str) -> Text { unicode.split_where(name, is_invisible).join("").trim() }
