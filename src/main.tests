// These tests run the real main on a simulated machine.
import server/scenarios {
  CommandResult, check_all_or_nothing, check_concurrent, read_file, run_command, write_file,
}

const first = "# One\n\nA[^x].\n\n[^x]: Ex.\n"
const second = "# Two\n\nB[^x].\n\n[^x]: Why.\n"
const both = "# One\n\nA[^1].\n\n# Two\n\nB[^2].\n\n[^1]: Ex.\n\n[^2]: Why.\n"

fn with_tool(scene: fn()) {
  scenarios.run(main, autostart: false, files: [("a.md", first), ("b.md", second)], scene)
}

test "the document is printed, or saved" with scenarios {
  with_tool(() => {
    expect run_command("a.md b.md") == CommandResult { stdout: both }
    expect run_command("a.md -", input: second) == CommandResult { stdout: both }
    expect run_command("a.md b.md -o out.md") == CommandResult {}
    expect read_file("out.md") == both
  })
}

test "line breaks follow the first file's" with scenarios {
  with_tool(() => {
    write_file("crlf.md", first.replace("\n", "\r\n"))
    expect run_command("crlf.md b.md") == CommandResult { stdout: both.replace("\n", "\r\n") }
  })
}

test "a source is never overwritten" with scenarios {
  with_tool(() => {
    result = run_command("a.md b.md -o ./b.md")
    expect result.exit_code == 2 and result.stderr.contains("the output is one of the sources")
    expect read_file("b.md") == second
  })
}

test "nothing is written unless every source can be read" with scenarios {
  with_tool(() => {
    expect run_command("a.md c.md -o out.md") == CommandResult {
      exit_code: 2,
      stderr: "footnote-tidier: \"c.md\": no such file or folder\n",
    }

    write_file("latin1.md", [u8(0xe9)])
    expect run_command("a.md latin1.md -o out.md").exit_code == 2
    expect run_command("- -o out.md", input: [0xe9]).exit_code == 2
    expect run_command("-o out.md").exit_code == 2
    expect read_file("out.md") is none
  })
}

test "a document that can't be saved gives 3" with scenarios {
  with_tool(() => { expect run_command("a.md -o nowhere/out.md").exit_code == 3 })
}

test "whatever fails, the saved document is the old one or the new one" with scenarios {
  with_tool(() => {
    write_file("out.md", "old")
    check_all_or_nothing("a.md b.md -o out.md")
  })
}

test "two runs that save one file act as if one ran after the other" with scenarios {
  with_tool(() => check_concurrent("a.md -o out.md", "b.md -o out.md"))
}

test "--place section" with scenarios {
  with_tool(() => {
    expect run_command("a.md b.md --place section --section-level 1")
      == CommandResult { stdout: "# One\n\nA[^1].\n\n[^1]: Ex.\n\n# Two\n\nB[^2].\n\n[^2]: Why.\n" }
    expect run_command("a.md --place section --section-level 7").exit_code == 2
    expect run_command("a.md --section-level 1").exit_code == 2
  })
}

test "findings go to standard error, and only a fault gives 1" with scenarios {
  with_tool(() => {
    expect run_command("-", input: "a[^1]") == CommandResult {
      exit_code: 1,
      stdout: "a[^missing-1]\n",
      stderr: "stdin:1: missing note: [^1] (now [^missing-1]) has no note in this file\n",
    }

    expect run_command("- --place inline", input: "a[^1]\n\n[^1]: b\n[^2]: c") == CommandResult {
      stdout: "a^[b]\n\n<!-- Unused notes -->\n\n[^unused-2]: c\n",
      stderr: "stdin:4: unused note: [^2] (now [^unused-2]) is set aside\n",
    }
  })
}

// Without the space, `(see[^1])` would be a link's address, and the reference would be lost.
test "a document that would be misread isn't written" with scenarios {
  with_tool(() => {
    expect run_command("- -o out.md", input: "[sic](see^[a note])") == CommandResult {
      exit_code: 3,
      stderr: "footnote-tidier: nothing was written, as moving the notes would change how this reads: \"[sic](see\"\n",
    }

    expect read_file("out.md") is none
  })
}

test "a link that two drafts give different addresses is a fault" with scenarios {
  with_tool(() => {
    write_file(
      "one.md",
      "One[^a]\n\n[^a]: See [the register][1].\n\n[1]: http://a.example/register\n",
    )
    write_file("two.md", "Two[^a]\n\n[^a]: See [the map][1].\n\n[1]: http://b.example/map\n")
    expect run_command("one.md two.md") == CommandResult {
      exit_code: 1,
      stdout: "One[^1]\n\n[1]: http://a.example/register\n\nTwo[^2]\n\n[1]: http://b.example/map\n\n"
        + "[^1]: See [the register][1].\n\n[^2]: See [the map][1].\n",
      stderr: "two.md:5: repeated link: [1] has another address at one.md:5\n",
    }
  })
}

test "a link that's defined twice with the same address isn't" with scenarios {
  with_tool(() => {
    one = "See [Old Map].\n\n[Old Map]: http://a.example/map\n"
    two = "See [old map].\n\n[old  map]: <http://a.example/map> \"The map\"\n\n"
      + "```\n[Old Map]: http://b.example/other\n```\n"
    write_file("one.md", one)
    write_file("two.md", two)
    expect run_command("one.md two.md") == CommandResult { stdout: "{one}\n{two}" }
  })
}

test "a reference that would become a link's text isn't written" with scenarios {
  with_tool(() => {
    write_file("text.md", "Text^[a note][name]\n")
    write_file("link.md", "[name]: http://a.example/\n")
    expect run_command("text.md link.md") == CommandResult {
      exit_code: 3,
      stderr: "footnote-tidier: nothing was written, as moving the notes would change how this reads: \"Text^[a note][name]\"\n",
    }
  })
}

test "--mentions renumbers each file's mentions" with scenarios {
  with_tool(() => {
    write_file(
      "one.md",
      "The ferry ran.[^1] The toll rose.[^2]\n\n"
        + "[^1]: Smith, *The River*, 12.\n[^2]: Smith (n 1) 30.\n",
    )
    write_file(
      "two.md",
      "It opened[^1] and flooded.[^2] On the cost see Note 2.\n\n"
        + "[^1]: Jones, *Bridges* 2 (1901).\n"
        + "[^2]: Jones, supra note 1, 2. Compare Brown, 12 n. 2, and Jones 1901 (n 1).\n",
    )
    expect run_command("--mentions one.md two.md") == CommandResult {
      stdout: "The ferry ran.[^1] The toll rose.[^2]\n\n"
        + "It opened[^3] and flooded.[^4] On the cost see Note 4.\n\n"
        + "[^1]: Smith, *The River*, 12.\n\n[^2]: Smith (n 1) 30.\n\n"
        + "[^3]: Jones, *Bridges* 2 (1901).\n\n"
        + "[^4]: Jones, supra note 3, 2. Compare Brown, 12 n. 2, and Jones 1901 (n 3).\n",
      stderr: "two.md:1: renumbered mention: Note 2 is now Note 4\n"
        + "two.md:4: renumbered mention: note 1 is now note 3\n"
        + "two.md:4: skipped mention: n. 2 follows a number\n"
        + "two.md:4: renumbered mention: (n 1 is now (n 3\n",
    }
  })
}

test "without --mentions, they're left alone" with scenarios {
  with_tool(() => {
    write_file(
      "one.md",
      "The ferry ran.[^1] The toll rose.[^2]\n\n"
        + "[^1]: Smith, *The River*, 12.\n[^2]: Smith (n 1) 30.\n",
    )
    write_file(
      "two.md",
      "It opened[^1] and flooded.[^2] On the cost see Note 2.\n\n"
        + "[^1]: Jones, *Bridges* 2 (1901).\n"
        + "[^2]: Jones, supra note 1, 2. Compare Brown, 12 n. 2, and Jones 1901 (n 1).\n",
    )
    expect run_command("one.md two.md") == CommandResult {
      stdout: "The ferry ran.[^1] The toll rose.[^2]\n\n"
        + "It opened[^3] and flooded.[^4] On the cost see Note 2.\n\n"
        + "[^1]: Smith, *The River*, 12.\n\n[^2]: Smith (n 1) 30.\n\n"
        + "[^3]: Jones, *Bridges* 2 (1901).\n\n"
        + "[^4]: Jones, supra note 1, 2. Compare Brown, 12 n. 2, and Jones 1901 (n 1).\n",
    }
  })
}

test "mentions of ranges and lists" with scenarios {
  with_tool(() => {
    write_file(
      "a.md",
      "A[^22] b[^21] c[^new] d[^23] e.[^24]\n\n"
        + "See nn. 21–3. See notes 21--22, 24, and 23. See footnotes 23 to 24 or 21. See n.23-4.\n\n"
        + "[^21]: Ash.\n[^22]: Beech.\n[^23]: Cedar.\n[^24]: Elm.\n[^new]: Fir.\n",
    )
    expect run_command("--mentions a.md") == CommandResult {
      stdout: "A[^1] b[^2] c[^3] d[^4] e.[^5]\n\n"
        + "See nn. 1, 2, 4. See notes 1--2, 5, and 4. See footnotes 4 to 5 or 2. See n.4-5.\n\n"
        + "[^1]: Beech.\n\n[^2]: Ash.\n\n[^3]: Fir.\n\n[^4]: Cedar.\n\n[^5]: Elm.\n",
      stderr: "a.md:3: renumbered mention: nn. 21–3 is now nn. 1, 2, 4\n"
        + "a.md:3: renumbered mention: notes 21--22, 24, and 23 is now notes 1--2, 5, and 4\n"
        + "a.md:3: renumbered mention: footnotes 23 to 24 or 21 is now footnotes 4 to 5 or 2\n"
        + "a.md:3: renumbered mention: n.23-4 is now n.4-5\n",
    }
  })
}

test "a lost mention is left whole, and gives 1" with scenarios {
  with_tool(() => {
    write_file("one.md", "First.[^7]\n\n[^7]: Ash.\n")
    write_file(
      "two.md",
      "A[^1] b[^x] c.[^2]\n\nSee note 7.\nSee notes 1 and 3.\nSee nn. 2–1.\nSee note 1–2.\n"
        + "See notes 1–99999999999999999999.\nSee fn. 2.\n\n"
        + "[^1]: Beech.\n[^x]: Cedar.\n[^2]: Elm.\n[^3]: Fir, as in note 1.\n",
    )
    expect run_command("--mentions one.md two.md") == CommandResult {
      exit_code: 1,
      stdout: "First.[^1]\n\nA[^2] b[^3] c.[^4]\n\nSee note 7.\nSee notes 1 and 3.\nSee nn. 2–1.\n"
        + "See note 1–2.\nSee notes 1–99999999999999999999.\nSee fn. 4.\n\n[^1]: Ash.\n\n"
        + "[^2]: Beech.\n\n[^3]: Cedar.\n\n[^4]: Elm.\n\n<!-- Unused notes -->\n\n"
        + "[^unused-3]: Fir, as in note 2.\n",
      stderr: "two.md:3: lost mention: note 7 can't be renumbered\n"
        + "two.md:4: lost mention: notes 1 and 3 can't be renumbered\n"
        + "two.md:5: lost mention: nn. 2–1 can't be renumbered\n"
        + "two.md:6: lost mention: note 1–2 can't be renumbered\n"
        + "two.md:7: lost mention: notes 1–99999999999999999999 can't be renumbered\n"
        + "two.md:8: renumbered mention: fn. 2 is now fn. 4\n"
        + "two.md:13: unused note: [^3] (now [^unused-3]) is set aside\n"
        + "two.md:13: renumbered mention: note 1 is now note 2\n",
    }
  })
}

test "--mentions with --place section" with scenarios {
  with_tool(() => {
    write_file(
      "a.md",
      "# One\n\nSee note 1 below, and note 5.[^a]\n\n# Two\n\nB[^2] c.[^1]\n\n"
        + "[^a]: Ash.[^5]\n[^5]: Beech.\n[^1]: Cedar.\n[^2]: Elm.\n\n"
        + "    Against this, see\n    n. 5 above.\n",
    )
    expect run_command("--mentions --place section a.md") == CommandResult {
      stdout: "# One\n\nSee note 4 below, and note 2.[^1]\n\n[^1]: Ash.[^2]\n\n[^2]: Beech.\n\n"
        + "# Two\n\nB[^3] c.[^4]\n\n[^3]: Elm.\n\n    Against this, see\n    n. 2 above.\n\n"
        + "[^4]: Cedar.\n",
      stderr: "a.md:3: renumbered mention: note 1 is now note 4\n"
        + "a.md:3: renumbered mention: note 5 is now note 2\n"
        + "a.md:15: renumbered mention: n. 5 is now n. 2\n",
    }
  })
}

test "what only looks like a mention is left alone" with scenarios {
  with_tool(() => {
    write_file(
      "a.md",
      "A.[^2] A keynote 2, note 2a, note 2.5, Smith, N. 2, and `note 2`.\n"
        + "Please note <!-- -->2 things. <!-- note 2 --> See [note 2] and [this](/u \"note 2\").\n"
        + "Brown, p. 9, note 2, differs [but see note\u{a0}2].\n\n[note 2]: /v\n\n[^2]: Ash.\n",
    )
    expect run_command("--mentions a.md") == CommandResult {
      stdout: "A.[^1] A keynote 2, note 2a, note 2.5, Smith, N. 2, and `note 2`.\n"
        + "Please note <!-- -->2 things. <!-- note 2 --> See [note 2] and [this](/u \"note 2\").\n"
        + "Brown, p. 9, note 2, differs [but see note\u{a0}1].\n\n[note 2]: /v\n\n[^1]: Ash.\n",
      stderr: "a.md:3: skipped mention: note 2 follows a number\n"
        + "a.md:3: renumbered mention: note\u{a0}2 is now note\u{a0}1\n",
    }
  })
}

test "a mention's new number doesn't begin a list" with scenarios {
  with_tool(() => {
    write_file(
      "a.md",
      "A.[^2] On this, see note\n2. It says more.\n\n"
        + "> B.[^1] See notes 1 and\n> 2 as well.\n\n[^1]: Ash.\n[^2]: Beech.\n",
    )
    expect run_command("--mentions a.md") == CommandResult {
      stdout: "A.[^1] On this, see note\n1\\. It says more.\n\n"
        + "> B.[^2] See notes 2 and\n> 1 as well.\n\n[^1]: Beech.\n\n[^2]: Ash.\n",
      stderr: "a.md:1: renumbered mention: note 2 is now note 1\n"
        + "a.md:4: renumbered mention: notes 1 and 2 is now notes 2 and 1\n",
    }
  })
}

test "with --place inline, a mentioned note keeps a number" with scenarios {
  with_tool(() => {
    write_file(
      "a.md",
      "A[^1] b[^2] c[^3] d.^[But see note 2.]\n\n"
        + "[^1]: Ash.\n[^2]: Beech.\n[^3]: Cedar, 40 n. 1.\n",
    )
    expect run_command("--mentions --place inline a.md") == CommandResult {
      stdout: "A^[Ash.] b[^1] c^[Cedar, 40 n. 1.] d.^[But see note 1.]\n\n[^1]: Beech.\n",
      stderr: "a.md:1: renumbered mention: note 2 is now note 1\n"
        + "a.md:4: not inline: [^2] (now [^1]) is mentioned by number\n"
        + "a.md:5: skipped mention: n. 1 follows a number\n",
    }
  })
}

const readme: [u8] = embed "../README.md"
const opening: [u8] = embed "../example/opening.md"
const ending: [u8] = embed "../example/ending.md"

fn indented(text: Str) -> Text {
  text.lines().map(line => if line.is_empty() { "\n" } else { "    {line}\n" }).join("")
}

test "the README's example" with scenarios {
  with_tool(() => {
    write_file("opening.md", opening)
    write_file("ending.md", ending)
    result = run_command("--place section opening.md ending.md")
    expect result.exit_code == 1
    expect readme.contains(
      "prints:\n\n{indented(result.stdout)}\nand lists:\n\n{indented(result.stderr)}\n|"
    )
  })
}
