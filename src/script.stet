// Reads a script, which has one step on each line.
part script_lines

import unicode
import ./adversary { Lie, Tactic }
import ./expectation { Condition, Expectation }
import ./messages { Address }
import ./network { Delay, Filter, Kind, Percent }
import ./protocol { ReplicaId }
import ./simulation { Step }
import ./tracker { Operation, Outcome }

pub data Error { line_number: Int, message: Text }

type Mistake { message: Text }

// What a line has to know of the rest of the script.
data Context {
  clients: Set<Text>,
  liars: Set<ReplicaId>,
  asked: Map<Text, Int> = Map(),  // How many requests each client makes on the lines before it.
}

pub fn parse(script: Str) -> List<Step> {
  lines = lines_of(script)

  // A fault may name a client before its first request, and a liar is one before its first lie.
  names = Set.of(lines.filter_map(line => line.client()))
  var context = Context {
    clients: Set.of(names.map(as_it_reads)),
    liars: Set.of(lines.filter_map(line => liar_in(line.text))),
  }

  var steps = List<Step>()
  for index, line in lines {
    steps.append(parse_line(line, index + 1, context) catch mistake {
      fail Error { line_number: index + 1, message: mistake.message }
    })

    if line.client() is some(name) { context.asked.increment(name) }
  }

  steps
}

fn liar_in(line: Str) -> ReplicaId? {
  if line.words().first() != "lie" { return none }
  ReplicaId.from_name(try line.words().get(1))
}

fn parse_line(line: Line, line_number: Int, context: Context) -> List<Step> {
  line.check_characters()
  match line.form {
    :blank | :comment(_) => []
    :opening(client, title) => [:ask(client_name(client), :open(title))]
    :request(client, wording) => [:ask(client_name(client), assign_or_close(wording))]
    :command => parse_command(line.text, line_number, context)
  }
}

fn parse_command(line: Str, line_number: Int, context: Context) -> List<Step> {
  words = line.words().list()
  clients = context.clients
  match words {
    ["lie", liar, lie, ..] => [:lie(tactic(replica(liar), lie, words[3..], clients))]
    ["behave", liar] => [:behave(replica(liar))]
    ["restart", name] => [:restart(replica(name))]
    ["drop", kind, ..] => [:drop(filter(kind, words[2..], clients))]
    ["cut", name] => {
      node = address(name, clients)
      [:drop(Filter { from: [node] }), :drop(Filter { to: [node] })]
    }
    ["loss", number] => {
      [:loss(Percent.of(whole_number(number)) else fail expected("a percentage up to 100", number))]
    }
    ["delay", least, most] => [:delay(delay(ticks(least), ticks(most)))]
    ["heal"] => [:heal]
    ["wait", number] => [:wait(ticks(number))]
    ["settle"] => [:settle]
    ["expect", _, ..] => {
      wanted = words[1..]
      condition = parse_condition(wanted, context)
      [:check(Expectation { line_number, words: wanted.join(" "), condition })]
    }
    else => fail expected(usage(words[0]), line)
  }
}

table usage(step: Str) -> Str {
  "lie"              => "lie REPLICA LIE [to NODE...]"
  "behave"           => "behave REPLICA"
  "restart"          => "restart REPLICA"
  "drop"             => "drop KIND [from NODE...] [to NODE...]"
  "cut"              => "cut NODE"
  "loss"             => "loss PERCENT"
  "delay"            => "delay LEAST MOST"
  "wait"             => "wait TICKS"
  "expect"           => "expect CLIENT#N OUTCOME, or expect REPLICA CONDITION"
  "heal" or "settle" => "nothing after the first word"
  else               => "CLIENT: REQUEST, expect, lie, behave, restart, drop, cut, loss, delay, heal, wait or settle"
}

fn assign_or_close(text: Str) -> Operation {
  match text.words().list() {
    ["assign", ticket, person] => :assign(whole_number(ticket), person)
    ["close", ticket] => :close(whole_number(ticket))
    else => fail expected("open TITLE, assign TICKET PERSON or close TICKET", text)
  }
}

const conditions = "in view N, waiting for view N, executed N, caught REPLICA or rejected view N"

fn parse_condition(words: [Str], context: Context) -> Condition {
  if words[0].cut_last('#') is (client, some(digits)) {
    count = whole_number(digits)
    if not (1 <= count <= (context.asked.get(client) else 0)) {
      fail expected("a request that an earlier line makes", words[0])
    }

    return :accepted(client, count - 1, outcome(words[1..]))
  }

  id = ReplicaId.from_name(words[0]) else fail expected("CLIENT#N, r0, r1, r2 or r3", words[0])
  if context.liars.has(id) {
    fail Mistake { message: "{id} is a liar, so nothing can be expected of it" }
  }

  match words[1..] {
    ["in", "view", view] => :in_view(id, whole_number(view))
    ["waiting", "for", "view", view] => :waiting_for(id, whole_number(view))
    ["executed", positions] => :executed(id, whole_number(positions))
    ["caught", culprit] => :caught(id, replica(culprit))
    ["rejected", "view", view] => :rejected(id, whole_number(view))
    else => fail expected(conditions, words[1..].join(" "))
  }
}

fn outcome(words: [Str]) -> Outcome {
  match words {
    ["opened", "ticket", ticket] => :opened(whole_number(ticket))
    ["assigned", "ticket", ticket, "to", person] => :assigned(whole_number(ticket), person)
    ["closed", "ticket", ticket] => :closed(whole_number(ticket))
    ["there's", "no", "ticket", ticket] => :no_such_ticket(whole_number(ticket))
    ["ticket", ticket, "is", "already", "closed"] => :already_closed(whole_number(ticket))
    else =>
      fail expected("an outcome as the report words it, such as opened ticket 1", words.join(" "))
  }
}

fn tactic(liar: ReplicaId, word: Str, rest: [Str], clients: Set<Text>) -> Tactic {
  lie = Lie.all.first_where(each => each.word == word)
    else fail expected("one of {Lie.all.map(each => each.word).join(", ")}", word)

  audience = nodes_after("to", rest, clients)
  if lie == :equivocate and audience.is_empty() {
    fail Mistake { message: "say who hears the other story, as in: equivocate to r3" }
  }

  Tactic { liar, lie, audience }
}

fn filter(word: Str, rest: [Str], clients: Set<Text>) -> Filter {
  kind = copy Kind.all.first_where(each => each.word == word)
  if kind is none and word != "all" {
    fail expected("one of all, {Kind.all.map(each => each.word).join(", ")}", word)
  }

  split = rest.find("to") else rest.size
  Filter {
    kind,
    from: nodes_after("from", rest[..split], clients),
    to: nodes_after("to", rest[split..], clients),
  }
}

// Reads a clause such as "to r2 r3", which may be left out.
fn nodes_after(keyword: Str, words: [Str], clients: Set<Text>) -> List<Address> {
  if words.is_empty() { return [] }
  if words[0] != keyword or words.size == 1 { fail expected("{keyword} NODE...", words.join(" ")) }
  words[1..].map(name => address(name, clients))
}

fn address(name: Str, clients: Set<Text>) -> Address {
  if ReplicaId.from_name(name) is some(id) { return :replica(id) }
  if not clients.has(name) {
    fail expected("r0, r1, r2, r3 or a client of this script", name)
  }

  :client(name)
}

fn replica(name: Str) -> ReplicaId {
  ReplicaId.from_name(name) else fail expected("r0, r1, r2 or r3", name)
}

fn client_name(name: Str) -> Text {
  if name.words().count() != 1 or name is "from" | "to" or ReplicaId.from_name(name) is not none {
    fail expected("a client's name, which is one word other than from, to or a replica's", name)
  }

  name
}

fn delay(least: u32, most: u32) -> Delay {
  if not (1 <= least <= most) { fail expected("1 <= LEAST <= MOST", "{least} {most}") }
  Delay { least, most }
}

fn ticks(word: Str) -> u32 {
  u32.of(whole_number(word)) else fail expected("at most {u32.max_value()} ticks", word)
}

fn whole_number(word: Str) -> Int {
  if word.to_int() is some(number) and number >= 0 { return number }
  fail expected("a whole number below 2^63", word)
}

fn expected(wanted: Str, found: Str) -> Mistake {
  Mistake { message: "expected {wanted}, but found \"{found}\"" }
}
