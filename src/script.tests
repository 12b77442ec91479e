test "every kind of step" {
  script = """
    # A comment: it may have a colon.

    lie r0 equivocate to r2 r3
    lie r0 deaf to bo
    ann: open  Crash in #7: "no memory"
    bo : assign 1 cy
    ann:close 1
    behave r0
    restart r2
    drop all
    drop pre-prepare from r0 to r1 r2
    drop reply to ann
    cut r3
    loss 100
    delay 2 9
    wait 0
    heal
    settle
    """
  expect parse(script) == [
    :lie(Tactic { liar: :r0, lie: :equivocate, audience: [:replica(:r2), :replica(:r3)] }),
    :lie(Tactic { liar: :r0, lie: :deaf, audience: [:client("bo")] }),
    :ask("ann", :open("Crash in #7: \"no memory\"")),
    :ask("bo", :assign(1, "cy")),
    :ask("ann", :close(1)),
    :behave(:r0),
    :restart(:r2),
    :drop(Filter {}),
    :drop(Filter { kind: :pre_prepare, from: [:replica(:r0)], to: [:replica(:r1), :replica(:r2)] }),
    :drop(Filter { kind: :reply, to: [:client("ann")] }),
    :drop(Filter { from: [:replica(:r3)] }),
    :drop(Filter { to: [:replica(:r3)] }),
    :loss(100),
    :delay(Delay { least: 2, most: 9 }),
    :wait(0),
    :heal,
    :settle,
  ]
}

test "a script saved on Windows reads the same" {
  expect parse("\u{feff}heal\r\nann: open A\r\n") == [:heal, :ask("ann", :open("A"))]
}

fn complaint(line: Str) -> Text {
  _ = parse("ann: close 1\n\n{line}") catch error { return "{error.line_number}: {error.message}" }
  "none"
}

test complaint {
  "ann: open"           => `3: expected open TITLE, assign TICKET PERSON or close TICKET, but found "open"`
  "ann: close -1"       => `3: expected a whole number below 2^63, but found "-1"`
  "ann: open \u{1b}[2J" => "3: a line can't hold control characters"
  "lie r4 silent"       => `3: expected r0, r1, r2 or r3, but found "r4"`
  "lie r0"              => `3: expected lie REPLICA LIE [to NODE...], but found "lie r0"`
  "lie r0 equivocate"   => "3: say who hears the other story, as in: equivocate to r3"
  "lie r0 silent r1"    => `3: expected to NODE..., but found "r1"`
  "restart"             => `3: expected restart REPLICA, but found "restart"`
  "restart r4"          => `3: expected r0, r1, r2 or r3, but found "r4"`
  "drop all from to r1" => `3: expected from NODE..., but found "from"`
  "cut bo"              => `3: expected r0, r1, r2, r3 or a client of this script, but found "bo"`
  "loss 101"            => `3: expected a percentage up to 100, but found "101"`
  "delay 0 3"           => `3: expected 1 <= LEAST <= MOST, but found "0 3"`
  "delay 4 3"           => `3: expected 1 <= LEAST <= MOST, but found "4 3"`
  "wait 4294967296"     => `3: expected at most 4294967295 ticks, but found "4294967296"`
}

test "an unknown word or a bad name is refused, with what's allowed" {
  expect complaint("dance").contains("heal, wait or settle")
  expect complaint("lie r0 fib").contains("silent, deaf, false-reply")
  expect complaint("drop votes").contains("all, request, pre-prepare")
  expect complaint("{each("r1", "to", "", "ann lee")}: close 1").contains("a client's name")
}

type LineKind = blank | comment | request | fault

// All that Unicode counts as the end of a line, and so an editor may show as one.
table Ending          | text: Str {
  lf                  | "\n"
  cr_lf               | "\r\n"
  cr                  | "\r"
  vertical_tab        | "\u{b}"
  form_feed           | "\u{c}"
  next_line           | "\u{85}"
  line_separator      | "\u{2028}"
  paragraph_separator | "\u{2029}"
}

test "however its lines end, a script is read as it looks, or refused" (
  lines: List<(LineKind, Bool)>,
) {
  ending = each(Ending.all)
  var script = "", steps = List<Step>()
  for (line, ends_with_lf) in lines {
    match line {
      :blank => script.add(" ")
      :comment => script.add("# a note")
      :request => {
        script.add("ann: open A")
        steps.push(:ask("ann", :open("A")))
      }
      :fault => {
        script.add("loss 5")
        steps.push(:loss(5))
      }
    }

    script.add(if ends_with_lf { "\n" } else { ending.text })
    parsed = parse(script) catch error {
      expect ending is not :lf | :cr_lf
      code = Int(ending.text.char_list()[0])
      expect error.message
        == if code > 127 {
          refusal_of(char_at(code))
        } else {
          "a line can't hold control characters"
        }

      return
    }

    expect parsed == steps
  }
}

test "a comment refuses just the characters that a step does, in the same words" (drawn: Char) {
  char = each(drawn, '\u{0}', '\t', '\r', '\u{1b}', '\u{7f}', '\u{85}', 'é', '\u{2028}', '\u{202e}')
  if char == '\n' { return }
  expect complaint("# a{char}b") == complaint("ann: open a{char}b")
  expect complaint(" #{char}") == complaint("ann: open a{char}")
}

// Unicode's White_Space outside ASCII, and then its Default_Ignorable_Code_Point.
const invisible: List<(Int, Int)> = [
  (0x85, 0x85),
  (0xa0, 0xa0),
  (0x1680, 0x1680),
  (0x2000, 0x200a),
  (0x2028, 0x2029),
  (0x202f, 0x202f),
  (0x205f, 0x205f),
  (0x3000, 0x3000),
  (0xad, 0xad),
  (0x34f, 0x34f),
  (0x61c, 0x61c),
  (0x115f, 0x1160),
  (0x17b4, 0x17b5),
  (0x180b, 0x180f),
  (0x200b, 0x200f),
  (0x202a, 0x202e),
  (0x2060, 0x206f),
  (0x3164, 0x3164),
  (0xfe00, 0xfe0f),
  (0xfeff, 0xfeff),
  (0xffa0, 0xffa0),
  (0xfff0, 0xfff8),
  (0x1bca0, 0x1bca3),
  (0x1d173, 0x1d17a),
  (0xe0000, 0xe0fff),
]

fn char_at(code: Int) -> Char { Char.of(u32(code)) else panic("it isn't a surrogate") }

// The line is refused, and the character is named.
fn refusal_of(char: Char) -> Text {
  kind = if char.is_unsafe_to_print() { "control" } else { "invisible" }
  "a line can't hold {kind} characters, such as U+{Int(char).hex(4).upper_ascii()}"
}

test "an invisible character is refused anywhere but in a title or after a comment's #" {
  // A bar shows where the free text begins.
  marked = each(
    " ",
    " #|bo: close 1",
    " bo : open |a: open #b ",
    "open: open |open",
    "bo: open",
    "bo: assign 1 open",
    "bo#1: close 1",
    "lie r0 deaf to ann",
    "drop all from ann to r1",
    "wait 10",
    "expect ann#1 assigned ticket 1 to a: open b",
  )
  line = marked.replace("|", "")
  for char in invisible.flat_map(((first, last)) => [char_at(first), char_at(last)]) {
    for at in 0..=line.size {
      spoiled = "{line[..at]}{char}{line[at..]}"
      is_allowed = marked.find('|') is some(bar) and at >= bar and not char.is_unsafe_to_print()
      expect complaint(spoiled) == if is_allowed { "none" } else { "3: {refusal_of(char)}" }
    }
  }
}

test "outside ASCII, a name may hold just the characters that are visible" (drawn: Char) {
  codes = [Int(drawn)] + invisible.flat_map(((first, last)) => [first - 1, last + 1])
  for code in codes {
    char = char_at(code)
    if invisible.any(((first, last)) => first <= code <= last) {
      expect complaint("a{char}: close 1") == "3: {refusal_of(char)}"
    } else if code > 127 and not char.is_unsafe_to_print() {
      expect parse("a{char}: close 1") == [:ask("a{char}", :close(1))]
    }
  }
}

test "the first character that's out of place is named, on the earliest line with a mistake" {
  expect complaint("b\u{200b}o\u{a0}: open \u{ad}").ends_with("U+200B")
  expect complaint("bo: open \u{a0}\u{202e}").ends_with("U+202E")
  expect complaint("b\u{1b}o\u{a0}: close 1").ends_with("U+00A0")
  expect complaint("\u{e0001}heal\ndance").ends_with("U+E0001")
  expect complaint("dance\n\u{a0}heal").starts_with("3: expected ")

  // As it reads, the script has a client called bo, so there's nothing wrong with the cut.
  expect complaint("cut bo\n{each("\u{feff}bo", "\u{a0} bo")}: close 1").starts_with("4: a line")
}

test "tabs, CR LF endings and blank space around a line are legal" {
  expect parse(" \t# a\tnote \r\n\u{c}\n\r#\r\r\n\twait\t1 \r") == [:wait(1)]
}

fn last_condition(script: Str) -> Condition? {
  if parse(script).last() is some(:check(expectation)) { expectation.condition } else { none }
}

test last_condition {
  "expect r2 in view 1"                    => :in_view(:r2, 1)
  "expect r0 waiting for view 0"           => :waiting_for(:r0, 0)
  "expect r3 executed 9223372036854775807" => :executed(:r3, Int.max_value())
  "lie r0 skip\nexpect r2 caught r0"       => :caught(:r2, :r0)
  "expect r2 caught r2"                    => :caught(:r2, :r2)
  "expect r3 rejected view 5"              => :rejected(:r3, 5)
}

test "an expectation keeps its line's number, and its words single-spaced" {
  expect parse("# A note.\n\n expect\tr2   executed 03 ") == [
    :check(Expectation { line_number: 3, words: "r2 executed 03", condition: :executed(:r2, 3) }),
  ]
}

test "an expectation in any other form is refused" {
  words = each(
    "",
    "r1",
    "r4 in view 0",
    "ann in view 0",
    "r1 in view",
    "r1 in view -1",
    "r1 in view 1 2",
    "r1 waiting for 1",
    "r1 executed 1,000",
    "r1 executed 3 positions",
    "r1 in view 0: yes",
    "r1 caught ann",
    "r1 rejected view 1 (version 2)",
  )
  expect complaint("expect {words}").starts_with("3: expected ")
}

test "nothing can be expected of a liar, wherever its lie is" {
  refusal = "r1 is a liar, so nothing can be expected of it"
  line = "expect r1 {each("in view 0", "waiting for view 1", "executed 0", "caught r0", "rejected view 1")}"
  expect complaint("{line}\nlie r1 silent") == "3: {refusal}"
  expect complaint("{line}\ndance\nlie r1 silent") == "3: {refusal}"
  expect complaint("lie r1 silent\nbehave r1\n{line}") == "5: {refusal}"
  expect complaint("lie r0 silent to r1\n# lie r1 silent\nlie : open r1\n{line}") == "none"
}

fn expected_outcome(words: Str) -> Outcome? {
  condition = last_condition("ann: close 1\nexpect ann#1 {words}") catch _ { return none }
  if condition is some(:accepted("ann", 0, outcome)) { outcome } else { panic("it's about ann#1") }
}

test expected_outcome {
  "opened ticket 1"              => :opened(1)
  "assigned ticket 2 to ops:cy"  => :assigned(2, "ops:cy")
  "assigned ticket 2 to :"       => :assigned(2, ":")
  "closed ticket 3"              => :closed(3)
  "there's no ticket 0"          => :no_such_ticket(0)
  "ticket 5 is already closed"   => :already_closed(5)
  ""                             => none
  "no answer"                    => none
  "in view 0"                    => none
  `"opened ticket 1"`            => none
  "opened ticket -1"             => none
  "closed ticket 1 today"        => none
  "assigned ticket 1 to ann lee" => none
}

test "only a request that an earlier line makes can be expected" {
  request = each("ann#0", "ann#2", "bo#1", "cy#1", "r1#1", "#1")
  expect complaint("expect {request} closed ticket 1\nann: close 1\nbo: close 1")
    == "3: expected a request that an earlier line makes, but found \"{request}\""
}

test "a client may be called expect, or have a # in its name" {
  name = each("expect", "ann#1", "r1#")
  expect last_condition("{name}: close 1\n{name} : open A: B\nexpect {name}#2 opened ticket 1")
    == :accepted(name, 1, :opened(1))
}

test "names that merely look alike stay different" {
  (first, second) = each(("ann", "\u{430}nn"), ("Zo\u{eb}", "Zoe\u{308}"))
  expect parse("{first}: close 1\n{second}: close 1")
    == [:ask(first, :close(1)), :ask(second, :close(1))]
}
