// Reads a budget file.
//
//     file     = ["levels" NAME ("," NAME)*] service
//     service  = "service" NAME "{" (setting | override | service)* "}"
//     override = "override" NAME "{" setting* "}"
//     setting  = "guarantee" NUMBER | "ceiling" (NUMBER | "unlimited") | "weight" NUMBER
//              | "target" NUMBER "%"
import scan
import ./mistake { Mistake }
import ./plan { Block, Level, Plan, Section, Settings, normal_name }
import ./units { Percent, Rate, Weight, parse_rate }

// This is far beyond any real tree, and keeps the walks over it from running out of stack.
const max_nesting = 100

// Numbers are read as words too, so that -5, 1.5 and 10k are each refused whole.
const word_bytes = ascii_set_where(c => c is 'a'..='z' | 'A'..='Z' | '0'..='9' | '_' | '-' | '.')

pub fn parse(text: Str) -> Plan {
  claim terminates
  claim never panics except ["deep recursion"]
  claim if succeeds { result.is_unambiguous() }

  var parser = Parser {
    input: scan.new(text, scan.Comments { line: "#" }),
    lines: scan.LineIndex.new(text),
    levels: Map.of_pairs([(normal_name, 0)]),
  }

  if parser.eat("levels") { parser.add_levels() }
  if not parser.eat("service") { fail parser.expected(`"service"`) }
  name = parser.name("a service's name")
  top = parser.service(name) catch TooDeep {} {
    fail parser.mistake("services are nested more than {max_nesting} deep")
  }

  if parser.input.skip_to_token() is not none {
    fail parser.expected("the end of the file, after the one top service")
  }

  Plan { levels: parser.levels.keys(), top }
}

type Parser { input: scan.Scanner, lines: scan.LineIndex, levels: Map<Text, Level> }

// Reads the list of emergency levels, after its keyword.
fn Parser.add_levels(edit self) {
  claim (old @levels).entry_list().is_prefix_of(@levels.entry_list())

  loop {
    name = @name("a level's name")
    if name == normal_name {
      fail @mistake("{name} is built in, so list only the emergency levels")
    }

    if @levels.has(name) { fail @mistake("the level {name} is listed twice") }
    @levels[name] = @levels.size
    if not @input.eat_token(",") { break }
  }

  if @peek_word() != "service" { fail @expected(`"," or "service"`) }
}

// Reads a service, after its name.
fn Parser.service(edit self, name: Str) -> Block {
  max_depth max_nesting
  claim identical(@levels, old @levels)
  claim @input.remaining() <= old @input.remaining()
  claim if succeeds { result.name == name and result.is_unambiguous() }

  line = @line()
  var own = Settings {}, overrides = Map<Level, Settings>(), children = List<Block>()
  var child_names = Set<Text>()
  @open_block()
  while not @input.eat_token("}") {
    decreases @input.remaining()
    invariant @input.remaining() <= old @input.remaining()
    invariant every child in children { child_names.has(child.name) and child.is_unambiguous() }
    invariant children.all_distinct(child => child.name) and not overrides.has(0)

    if @eat("service") {
      child_name = @name("a service's name")
      if child_names.has(child_name) {
        fail @mistake("{name} already has a service named {child_name}")
      }

      children.push(@service(child_name))
      child_names.add(child_name)
    } else if @eat("override") {
      @add_override(edit overrides)
    } else if not @eat_setting(edit own) {
      fail @expected(`"guarantee", "ceiling", "weight", "target", "override", "service" or "}"`)
    }
  }

  var sections: List<Section> = [Section { level: 0, settings: own }]
  for level, settings in overrides { sections.push(Section { level, settings }) }
  Block { name, line, sections, children }
}

// Reads an override, after its keyword.
fn Parser.add_override(edit self, edit overrides: Map<Level, Settings>) {
  claim @input.remaining() <= old @input.remaining()

  name = @name("a level's name")
  level = @levels.get(name) else fail @mistake("{name} isn't on the file's \"levels\" line")
  if level == 0 {
    fail @mistake("{name} can't be overridden, since it's the block's own settings")
  }

  if overrides.has(level) {
    fail @mistake("this service already has an override for {name}")
  }

  var settings = Settings {}
  @open_block()
  while not @input.eat_token("}") {
    decreases @input.remaining()
    invariant @input.remaining() <= old @input.remaining()

    if not @eat_setting(edit settings) {
      fail @expected(`"guarantee", "ceiling", "weight", "target" or "}"`)
    }
  }

  overrides[level] = settings
}

// Reads a setting if one comes next, and returns whether it did.
fn Parser.eat_setting(edit self, edit settings: Settings) -> Bool {
  claim @input.remaining() <= old @input.remaining()
  claim if succeeds and result { @input.remaining() < old @input.remaining() }

  if @eat("guarantee") {
    if settings.guarantee is not none { fail @mistake("the guarantee is set twice") }
    settings.guarantee = @number(least: 0)
  } else if @eat("ceiling") {
    if settings.ceiling is not none { fail @mistake("the ceiling is set twice") }
    settings.ceiling = if @eat("unlimited") { :unlimited } else { :at_most(@number(least: 0)) }
  } else if @eat("weight") {
    if settings.weight is not none { fail @mistake("the weight is set twice") }
    settings.weight = Weight(@number(least: 1))
  } else if @eat("target") {
    if settings.target is not none { fail @mistake("the target is set twice") }
    settings.target = @percent()
  } else {
    return false
  }

  true
}

fn Parser.number(edit self, least: Rate) -> Rate {
  claim if succeeds { result >= least }

  if parse_rate(@peek_word()) is some(number) and number >= least {
    _ = @input.eat_word(word_bytes)
    return number
  }

  fail @expected("a whole number from {least} to {Int.max_value()}")
}

fn Parser.percent(edit self) -> Percent {
  if parse_rate(@peek_word()) is some(number) and Percent.of(number) is some(percent) {
    _ = @input.eat_word(word_bytes)
    if not @input.eat("%") { fail @mistake("expected \"%\" directly after {number}") }
    return percent
  }

  fail @expected("a whole percentage from 0% to 100%")
}

fn Parser.name(edit self, description: Str) -> Text {
  name = @input.eat_word(word_bytes)
  if name.is_empty() { fail @expected(description) }
  name
}

fn Parser.open_block(edit self) {
  if not @input.eat_token("\{") { fail @expected(`"{"`) }
}

fn Parser.eat(edit self, keyword: Str) -> Bool { @input.eat_keyword(keyword, word_bytes) }

fn Parser.peek_word(self) -> Text {
  var ahead = copy @input
  ahead.eat_word(word_bytes)
}

// Says that the next token isn't what should be there.
fn Parser.expected(edit self, wanted: Str) -> Mistake {
  _ = @input.skip_to_token()
  word = @peek_word()
  found = match @input.peek() {
    none => "the end of the file"
    some(char) => if word.is_empty() { "\"{char}\"" } else { "\"{word}\"" }
  }

  @mistake("expected {wanted}, but found {found}")
}

fn Parser.mistake(self, message: Str) -> Mistake { Mistake { line: @line(), message } }

fn Parser.line(self) -> Int { @lines.line_at(@input.offset()) }
