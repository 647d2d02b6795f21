// Returns the line and the message with which a file is refused.
fn refusal(text: Str) -> Text {
  _ = parse(text) catch e { return "{e.line else 0}: {e.message}" }
  "accepted"
}

test "a file has nested blocks, settings in any order, and comments" {
  top = parse(`
    # The whole site.
    service shop {
      ceiling 12_000  # Measured in October.
      service pay-v2.eu { weight 3 guarantee 40 }
      guarantee 100
      service service{ceiling unlimited}
    }
    `).top
  expect (top.name, top.line) == ("shop", 2)
  expect top.sections[0].settings == Settings { guarantee: 100, ceiling: :at_most(12_000) }
  expect top.children.map(child => (child.name, child.line)) == [("pay-v2.eu", 4), ("service", 6)]
  expect top.children[0].sections[0].settings == Settings { guarantee: 40, weight: 3 }
  expect top.children[1].sections[0].settings == Settings { ceiling: :unlimited }
}

test "a file has exactly one top service" {
  expect refusal("") == `1: expected "service", but found the end of the file`
  expect refusal(`service a {} service b {}`)
    == `1: expected the end of the file, after the one top service, but found "service"`
}

test "a mistake in the syntax is reported on its line" {
  expect refusal(`service {}`) == `1: expected a service's name, but found "{"`
  expect refusal(`service a/b {}`) == `1: expected "{", but found "/"`
  expect refusal(`service café {}`) == `1: expected "{", but found "é"`
  wanted = `expected "guarantee", "ceiling", "weight", "target", "override", "service" or "}"`
  expect refusal("service a \{\r\n\r\n  wieght 1\r\n}") == "3: {wanted}, but found \"wieght\""
  expect refusal(`service a { ceiling 1,000 }`) == "1: {wanted}, but found \",\""
  expect refusal(`service a {`) == "1: {wanted}, but found the end of the file"
}

test "numbers are whole and in range" {
  word = each("-5", "1.5", "10k", "9223372036854775808", "unlimited")
  expect refusal("service a \{ guarantee {word} }")
    == "1: expected a whole number from 0 to 9223372036854775807, but found \"{word}\""
  expect refusal(`service a { weight 0 }`)
    == `1: expected a whole number from 1 to 9223372036854775807, but found "0"`
}

test "a target is a whole number up to 100, directly followed by %" {
  percent = each(0..=100)
  expect parse("service a \{ target {percent}%}").top.sections[0].settings.target == percent
}

test "any other target is refused on its line" {
  word = each("101", "-1", "99.5", "x", "9223372036854775808")
  expect refusal("service a \{\ntarget {word}% }")
    == "2: expected a whole percentage from 0% to 100%, but found \"{word}\""
  expect refusal("service a \{\ntarget 95{each(" ", " %", "\n%", "#\n%", "")}}")
    == `2: expected "%" directly after 95`
  expect refusal("service a \{ target 0%\ntarget 0% }") == "2: the target is set twice"
}

test "nothing may be given twice" {
  setting = each("guarantee", "ceiling", "weight")
  expect refusal("service a \{ {setting} 1\n{setting} 1 }") == "2: the {setting} is set twice"
  expect refusal("service a \{ service b \{}\nservice b \{} }")
    == "2: a already has a service named b"
  expect refusal(`service a { service b { service a {} } service a {} }`) == "accepted"
}

test "a repeated name is reported before a later mistake inside its block" {
  expect refusal("service a \{ service b \{}\nservice b \{\nweight 0 } }")
    == "2: a already has a service named b"
}

test "levels are numbered as they're listed, whatever the order of the overrides" {
  plan = parse(`levels amber, red service a { override red { weight 2 } override amber {} }`)
  expect plan.levels == ["normal", "amber", "red"]
  expect plan.top.sections.map(section => (section.level, section.settings.weight))
    == [(0, none), (2, 2), (1, none)]
}

test "each level is listed once" {
  expect refusal(`levels red, red`) == "1: the level red is listed twice"
  expect refusal(`levels normal`) == "1: normal is built in, so list only the emergency levels"
  expect refusal(`levels amber red`) == `1: expected "," or "service", but found "red"`
}

test "an override is for a listed level, comes once, and holds only settings" {
  expect refusal(`levels red service a { override rde {} }`)
    == `1: rde isn't on the file's "levels" line`
  expect refusal(`service a { override normal {} }`)
    == "1: normal can't be overridden, since it's the block's own settings"
  expect refusal(`levels red service a { override red {} override red {} }`)
    == "1: this service already has an override for red"
  expect refusal(`levels red service a { override red { service b {} } }`)
    == `1: expected "guarantee", "ceiling", "weight", "target" or "}", but found "service"`
}

test "nesting has a limit" {
  expect refusal(`service a {`.repeat(100) + "}".repeat(100)) == "accepted"
  expect refusal(`service a {`.repeat(101) + "}".repeat(101))
    == "1: services are nested more than 100 deep"
}
