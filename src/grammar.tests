// Compares the budget's parser with a plain reader of tokens, on files that have been edited.
import ./plan { Block, Ceiling, Plan, Section, Settings }
import ./plan_file

// The reader calls none of the program's code. It counts as if each token had its own line.
type Reader { tokens: List<Text>, line: Int = 0, levels: List<Text> = ["normal"] }

type Refused { line: Int }

fn Reader.peek(self) -> Text { @tokens.get(@line) else "" }

fn Reader.next(edit self) -> Text {
  token = @peek()
  @line += 1
  token
}

fn Reader.insist(self, is_right: Bool) {
  if not is_right { fail Refused { line: @line } }
}

fn Reader.pass(edit self, wanted: Str) {
  token = @next()
  @insist(token == wanted)
}

fn is_name(token: Str) -> Bool {
  token != "" and token.bytes.all(byte => byte.is_letter() or byte.is_digit() or "_-.".has(byte))
}

fn Reader.name(edit self, taken: [Text]) -> Text {
  name = @next()
  @insist(is_name(name) and not taken.has(name))
  name
}

fn Reader.number(edit self, least: Int, unit: Str = "") -> Int {
  token = @next()
  digits = token.strip_suffix(unit) else fail Refused { line: @line }
  groups = digits.split('_').map(group => "{group}")
  @insist(groups.all(group => group != "" and group.bytes.all(byte => byte.is_digit())))
  number = groups.join("").to_int() else fail Refused { line: @line }
  @insist(number >= least)
  number
}

fn Reader.setting(edit self, edit settings: Settings) {
  match @next() {
    "guarantee" if settings.guarantee is none => settings.guarantee = @number(0)
    "weight" if settings.weight is none => settings.weight = @number(1)
    "target" if settings.target is none => {
      percent = @number(0, "%")
      @insist(percent <= 100)
      settings.target = percent
    }
    "ceiling" if settings.ceiling is none => if @peek() == "unlimited" {
      @pass("unlimited")
      settings.ceiling = Ceiling.unlimited
    } else {
      settings.ceiling = Ceiling.at_most(@number(0))
    }
    else => fail Refused { line: @line }
  }
}

fn Reader.override(edit self, earlier: [Section]) -> Section {
  @pass("override")
  name = @name(earlier.map(section => @levels[section.level]))
  level = @levels.find(name) else fail Refused { line: @line }
  var settings = Settings {}
  @pass("\{")
  while @peek() != "}" { @setting(edit settings) }
  @pass("}")
  Section { level, settings }
}

fn Reader.service(edit self, siblings: [Block]) -> Block {
  @pass("service")
  name = @name(siblings.map(sibling => sibling.name))
  line = @line
  var sections: List<Section> = [Section { level: 0, settings: Settings {} }]
  var children = List<Block>()
  @pass("\{")
  while @peek() != "}" {
    match @peek() {
      "service" => children.push(@service(children))
      "override" => sections.push(@override(sections))
      else => @setting(edit sections[0].settings)
    }
  }

  @pass("}")
  Block { name, line, sections, children }
}

fn Reader.file(edit self) -> Plan {
  while @peek() == if @line == 0 { "levels" } else { "," } {
    @line += 1
    name = @name(@levels)
    @levels.push(name)
  }

  top = @service([])
  @pass("")
  Plan { levels: @levels, top }
}

type Outcome = accepted(Plan) | refused_on(Int?)

fn expected(tokens: [Text]) -> Outcome {
  var reader = Reader { tokens: copy tokens }
  :accepted(reader.file() catch e { return :refused_on(e.line) })
}

// The gap has to end the line.
fn parsed(tokens: [Text], gap: Str) -> Outcome {
  text = tokens.map(token => token + gap).join("")
  :accepted(plan_file.parse(text) catch e { return :refused_on(e.line) })
}

fn tokens_of(text: Str) -> List<Text> { text.words().map(word => "{word}") }

const sample = `
  levels amber , red
  service shop {
    guarantee 0 ceiling unlimited target 95%
    override red { weight 2 ceiling 0 guarantee 1_000 }
    service a { service a { } weight 1 }
    service b { override amber { target 0% } ceiling 9 override red { } }
  }
  `

// What an edit may put in: each kind of token, some that are nearly right, and whole clauses.
const phrases: List<Text> = [
  "",
  `{`,
  "}",
  ",",
  "/",
  "levels",
  "service",
  "override",
  "guarantee",
  "ceiling",
  "weight",
  "target",
  "%",
  "101%",
  "unlimited",
  "normal",
  "amber",
  "red",
  "a",
  "A",
  "0",
  "007",
  "1_",
  "-1",
  "1.5",
  "9223372036854775807",
  "9223372036854775808",
  "weight2",
  "servicea",
  "unlimited.",
  "Ceiling 1",
  ", black",
  "guarantee 0",
  "guarantee 5",
  "ceiling 0",
  "ceiling unlimited",
  "weight 1",
  "target 100%",
  "target 1_0%",
  "target 5 %",
  `service a { }`,
  `override amber { }`,
  `override red { weight 3 }`,
]

data Edit { at: u8, replaces: Bool, phrase: u8 }

fn Edit.apply(self, tokens: [Text]) -> List<Text> {
  start = Int(@at) % (tokens.size + 1)
  end = min(start + if @replaces { 1 } else { 0 }, tokens.size)
  tokens[..start] + tokens_of(phrases[Int(@phrase) % phrases.size]) + tokens[end..]
}

test "after any one edit, a budget says what's written or is refused at its first mistake" {
  whole = tokens_of(sample)
  expect expected(whole) is :accepted(_)

  for at in 0..=whole.size {
    expect parsed(whole[..at], "\n") == expected(whole[..at])
    for phrase in 0..phrases.size {
      for replaces in [false, true] {
        tokens = Edit { at: u8(at), replaces, phrase: u8(phrase) }.apply(whole)
        expect parsed(tokens, "\n") == expected(tokens)
      }
    }
  }
}

type Edits = List<Edit> where it.size <= 4

test "so it does after several edits, with any spacing and comments" (edits: Edits) {
  var tokens = tokens_of(sample)
  for change in edits { tokens = change.apply(tokens) }
  for gap in ["\n", "\r\n\t", "#\n", " # } weight 7, é\r\n  "] {
    expect parsed(tokens, gap) == expected(tokens)
  }
}

test "a name has only letters, digits, and the three marks" {
  for byte in 0..128 {
    name = "a{Char(u8(byte))}b"
    is_accepted = parsed(["service", name, `{}`], "\n") is :accepted(plan) and plan.top.name == name
    expect is_accepted == is_name(name)
  }
}
