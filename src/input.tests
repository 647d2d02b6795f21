// Tests of how the command reads its two files, and what it says when it refuses one.
import server/scenarios { run_command, write_file }
import ./helpers { festival, midnight, refused, run_on, with_tool }

test "a file that's missing exits with 2" with scenarios {
  with_tool(() => {
    write_file("b", festival)
    write_file("f", midnight)
    expect run_command(each("x f", "b x")) == refused(2, "x: no such file or folder")
  })
}

test "a mistake in either file exits with 1, and says where it is" with scenarios {
  expect run_on("\nservice a \{ guarantee 1\nservice x \{ guarantee 2 } }", midnight)
    == refused(1, "b:2: a is guaranteed 1, but its children's guarantees add up to 2")
  expect run_on(festival, "")
    == refused(1, "f: shop/checkout/cart has no forecast; write 0 if it gets no traffic")
  with_tool(() => {
    write_file("b", festival)
    expect run_command("b -", input: "x\u{1b} 1")
      == refused(1, `standard input:1: the budget has no service x\x1b`)
    expect run_command("b -", input: [0xff]) == refused(1, "standard input: it isn't UTF-8")
  })
}

test "a budget that can't be parsed exits with 1, and says where" with scenarios {
  expect run_on(midnight, midnight) == refused(1, `b:2: expected "service", but found "shop"`)
  expect run_on([0xff], midnight) == refused(1, "b: it isn't UTF-8")
}

test "a budget is rejected for a level that wasn't asked for" with scenarios {
  budget = `
    levels amber, red
    service s {
      guarantee 10
      service a { guarantee 5  override red { guarantee 6 } }
      service b { guarantee 5 }
    }
    `
  forecast = "s/a 1\ns/b 1\n"
  expect run_on(budget, forecast, "--level amber") == refused(
    1,
    "b:2: at level red, s is guaranteed 10, but its children's guarantees add up to 11",
  )
}

test "CR LF line endings change nothing" with scenarios {
  (budget, forecast) = (festival.replace("\n", "\r\n"), midnight.replace("\n", "\r\n"))
  result = run_on(budget, forecast, "-l red -c 80_000")
  expect result.exit_code == 0 and result == run_on(festival, midnight, "-l red -c 80_000")
}

test "a comment that ends in a lone CR doesn't hide the next line" with scenarios {
  with_tool(() => {
    reason = "a comment ends in a line break that isn't LF or CR LF"
    write_file("b", "service a \{\n# Measured in October.\rceiling 5\n}")
    expect run_command("b -", input: "a 10") == refused(1, "b:2: {reason}")
    write_file("b", `service a {}`)
    expect run_command("b -", input: "a 10  # A guess.\ra 20")
      == refused(1, "standard input:1: {reason}")
  })
}

// Unicode says that each of these ends a line, so an editor may show it that way.
const line_breaks: List<Text> = [
  "\n",
  "\r\n",
  "\r",
  "\u{b}",
  "\u{c}",
  "\u{85}",
  "\u{2028}",
  "\u{2029}",
]

// Each setting has its own line, so the file would still be valid if one were lost.
const budget_lines: List<Text> = [
  `service a {`,
  `guarantee 3`,
  `ceiling 8`,
  `service x {}`,
  `service y {`,
  `weight 3`,
  `} }`,
]

test "whatever ends a line, the next is read or else the file is refused there" with scenarios {
  ending = each("", " ", "#", "  # a # b ") + each(line_breaks)
  with_tool(() => {
    write_file("f", "a/x 10\na/y 10")
    write_file("b", budget_lines.join("\n"))
    plain = run_command("b f")
    expect plain.exit_code == 0

    for line in 1..budget_lines.size {
      write_file("b", budget_lines[..line].join("\n") + ending + budget_lines[line..].join("\n"))
      result = run_command("b f")
      if ending.ends_with("\n") or result.exit_code == 0 {
        expect result == plain
      } else {
        expect result.exit_code == 1 and result.stderr.starts_with("budget-tree: b:{line}: ")
      }
    }

    // The second line is a mistake, which mustn't go unseen.
    write_file("b", `service a {}`)
    expect run_command("b -", input: "a 1{ending}a 2").exit_code == 1
  })
}
