// These tests run the real main on a simulated machine.
import file_details
import random
import server/scenarios {
  CommandResult, check_all_or_nothing, check_concurrent, read_file, remove_file, run_command,
  write_file,
}
import ./helpers { indented }

const first = "# One\n\nA[^x].\n\n[^x]: Ex.\n"
const second = "# Two\n\nB[^x].\n\n[^x]: Why.\n"
const both = "# One\n\nA[^1].\n\n# Two\n\nB[^2].\n\n[^1]: Ex.\n\n[^2]: Why.\n"

fn with_tool(scene: fn()) {
  scenarios.run(main, autostart: false, files: [("a.md", first), ("b.md", second)], scene)
}

test "the document is printed, or saved" with scenarios {
  with_tool(() => {
    expect run_command("a.md b.md") == CommandResult { stdout: both }
    expect run_command("a.md -", input: second) == CommandResult { stdout: both }
    expect run_command("a.md b.md -o out.md") == CommandResult {}
    expect read_file("out.md") == both
  })
}

test "line breaks follow the first file's" with scenarios {
  with_tool(() => {
    write_file("crlf.md", first.replace("\n", "\r\n"))
    expect run_command("crlf.md b.md") == CommandResult { stdout: both.replace("\n", "\r\n") }
  })
}

test "a source is never overwritten" with scenarios {
  with_tool(() => {
    result = run_command("a.md b.md -o ./b.md")
    expect result.exit_code == 2 and result.stderr.contains("the output is one of the sources")
    expect read_file("b.md") == second
  })
}

test "nothing is written unless every source can be read" with scenarios {
  with_tool(() => {
    expect run_command("a.md c.md -o out.md") == CommandResult {
      exit_code: 2,
      stderr: "footnote-tidier: \"c.md\": no such file or folder\n",
    }

    write_file("latin1.md", [u8(0xe9)])
    expect run_command("a.md latin1.md -o out.md").exit_code == 2
    expect run_command("- -o out.md", input: [0xe9]).exit_code == 2
    expect run_command("-o out.md").exit_code == 2
    expect read_file("out.md") is none
  })
}

test "a document that can't be saved gives 3" with scenarios {
  with_tool(() => { expect run_command("a.md -o nowhere/out.md").exit_code == 3 })
}

test "whatever fails, the saved document is the old one or the new one" with scenarios {
  with_tool(() => {
    write_file("out.md", "old")
    check_all_or_nothing("a.md b.md -o out.md")
  })
}

test "two runs that save one file act as if one ran after the other" with scenarios {
  with_tool(() => check_concurrent("a.md -o out.md", "b.md -o out.md"))
}

test "--place section" with scenarios {
  with_tool(() => {
    expect run_command("a.md b.md --place section --section-level 1")
      == CommandResult { stdout: "# One\n\nA[^1].\n\n[^1]: Ex.\n\n# Two\n\nB[^2].\n\n[^2]: Why.\n" }
    expect run_command("a.md --place section --section-level 7").exit_code == 2
    expect run_command("a.md --section-level 1").exit_code == 2
  })
}

test "a section runs on through a deeper heading and the end of a file" with scenarios {
  with_tool(() => {
    write_file(
      "one.md",
      "# Book\n\n## River\n\nA.[^a]\n\n### Tolls\n\nB.[^b]\n\n[^a]: Ash.\n\n[^b]: Beech.\n",
    )
    write_file("two.md", "C.[^a]\n\nBridge\n------\n\nD.[^b]\n\n[^a]: Cedar.\n\n[^b]: Damson.\n")
    expect run_command("--place section --section-level 2 one.md two.md") == CommandResult {
      stdout: "# Book\n\n## River\n\nA.[^1]\n\n### Tolls\n\nB.[^2]\n\nC.[^3]\n\n"
        + "[^1]: Ash.\n\n[^2]: Beech.\n\n[^3]: Cedar.\n\n"
        + "Bridge\n------\n\nD.[^4]\n\n[^4]: Damson.\n",
    }
  })
}

test "--place inline lists each note that keeps a number" with scenarios {
  with_tool(() => {
    write_file(
      "a.md",
      "A.[^a] B.[^b] C.[^b] D.[^d]\n\n| Toll | Year |\n|-|-|\n| 1d[^e] | 1911[^f] |\n\n"
        + "[^a]: Ash,\nwrapped.\n[^b]: Beech.[^c]\n[^c]: Cedar.\n[^d]: Damson.\n\n    More.\n"
        + "[^e]: In|out.\n[^f]: Fir.\n",
    )
    expect run_command("--place inline a.md") == CommandResult {
      stdout: "A.^[Ash, wrapped.] B.[^1] C.[^1] D.[^2]\n\n"
        + "| Toll | Year |\n|-|-|\n| 1d[^3] | 1911^[Fir.] |\n\n"
        + "[^1]: Beech.[^4]\n\n[^2]: Damson.\n\n    More.\n\n[^3]: In|out.\n\n[^4]: Cedar.\n",
      stderr: "a.md:9: not inline: [^b] (now [^1]) has more than one reference\n"
        + "a.md:10: not inline: [^c] (now [^4]) is cited by another note\n"
        + "a.md:11: not inline: [^d] (now [^2]) isn't a single paragraph\n"
        + "a.md:14: not inline: [^e] (now [^3]) has a line break or a character that would be misread there\n",
    }
  })
}

test "findings go to standard error, and only a fault gives 1" with scenarios {
  with_tool(() => {
    expect run_command("-", input: "a[^1]") == CommandResult {
      exit_code: 1,
      stdout: "a[^missing-1]\n",
      stderr: "stdin:1: missing note: [^1] (now [^missing-1]) has no note in this file\n",
    }

    expect run_command("- --place inline", input: "a[^1]\n\n[^1]: b\n[^2]: c") == CommandResult {
      stdout: "a^[b]\n\n<!-- Unused notes -->\n\n[^unused-2]: c\n",
      stderr: "stdin:4: unused note: [^2] (now [^unused-2]) is set aside\n",
    }
  })
}

test "a label may differ in case, be missing or be repeated" with scenarios {
  with_tool(() => {
    write_file(
      "a.md",
      "First.[^1] Second.[^Smith] Third.[^gone]\n\n[^1]: Ash.\n\n[^smith]: Beech.\n\n"
        + "Fourth.[^1]\n\n[^1]: Cedar.\n",
    )
    expect run_command("a.md") == CommandResult {
      exit_code: 1,
      stdout: "First.[^1] Second.[^2] Third.[^missing-gone]\n\nFourth.[^3]\n\n"
        + "[^1]: Ash.\n\n[^2]: Beech.\n\n[^3]: Cedar.\n",
      stderr: "a.md:1: missing note: [^gone] (now [^missing-gone]) has no note in this file\n"
        + "a.md:9: repeated label: [^1] (now [^3]) has the same label as the note at a.md:3\n",
    }
  })
}

test "a likely duplicate is listed, and isn't merged" with scenarios {
  with_tool(() => {
    write_file("one.md", "A.[^1]\n\n[^1]: Smith, *The River*, p. 12.\n")
    write_file("two.md", "B.^[Smith, the river, p 12] C.[^1]\n\n[^1]: Smith, *The River*, p. 14.\n")
    expect run_command("one.md two.md") == CommandResult {
      stdout: "A.[^1]\n\nB.[^2] C.[^3]\n\n[^1]: Smith, *The River*, p. 12.\n\n"
        + "[^2]: Smith, the river, p 12\n\n[^3]: Smith, *The River*, p. 14.\n",
      stderr: "two.md:1: likely duplicate: the inline note (now [^2]) reads like [^1] (now [^1]) at one.md:3\n",
    }
  })
}

test "a code block that's left open doesn't hide the next file" with scenarios {
  with_tool(() => {
    write_file("b.md", "B.[^x]\n\n[^x]: Beech.\n")
    input = "\u{feff}A.[^x]\r\n\r\n[^x]: Ash.\r\n\r\n```\r\ncode[^x]\r\n"
    expect run_command("- b.md", input: input) == CommandResult {
      exit_code: 1,
      stdout: "A.[^1]\r\n\r\n```\r\ncode[^x]\r\n```\r\n\r\nB.[^2]\r\n\r\n"
        + "[^1]: Ash.\r\n\r\n[^2]: Beech.\r\n",
      stderr: "stdin:5: unclosed block: the rest of the file is in it, so ``` was added at the end\n",
    }
  })
}

// Without the space, `(see[^1])` would be a link's address, and the reference would be lost.
test "a document that would be misread isn't written" with scenarios {
  with_tool(() => {
    expect run_command("- -o out.md", input: "[sic](see^[a note])") == CommandResult {
      exit_code: 3,
      stderr: "footnote-tidier: nothing was written, as moving the notes would change how this reads: \"[sic](see\"\n",
    }

    expect read_file("out.md") is none
  })
}

test "a link that two drafts give different addresses is a fault" with scenarios {
  with_tool(() => {
    write_file(
      "one.md",
      "One[^a]\n\n[^a]: See [the register][1].\n\n[1]: http://a.example/register\n",
    )
    write_file("two.md", "Two[^a]\n\n[^a]: See [the map][1].\n\n[1]: http://b.example/map\n")
    expect run_command("one.md two.md") == CommandResult {
      exit_code: 1,
      stdout: "One[^1]\n\n[1]: http://a.example/register\n\nTwo[^2]\n\n[1]: http://b.example/map\n\n"
        + "[^1]: See [the register][1].\n\n[^2]: See [the map][1].\n",
      stderr: "two.md:5: repeated link: [1] has another address at one.md:5\n",
    }
  })
}

test "a link that's defined twice with the same address isn't" with scenarios {
  with_tool(() => {
    one = "See [Old Map].\n\n[Old Map]: http://a.example/map\n"
    two = "See [old map].\n\n[old  map]: <http://a.example/map> \"The map\"\n\n"
      + "```\n[Old Map]: http://b.example/other\n```\n"
    write_file("one.md", one)
    write_file("two.md", two)
    expect run_command("one.md two.md") == CommandResult { stdout: "{one}\n{two}" }
  })
}

test "a reference that would become a link's text isn't written" with scenarios {
  with_tool(() => {
    write_file("text.md", "Text^[a note][name]\n")
    write_file("link.md", "[name]: http://a.example/\n")
    expect run_command("text.md link.md") == CommandResult {
      exit_code: 3,
      stderr: "footnote-tidier: nothing was written, as moving the notes would change how this reads: \"Text^[a note][name]\"\n",
    }
  })
}

test "--mentions renumbers each file's mentions" with scenarios {
  with_tool(() => {
    write_file(
      "one.md",
      "The ferry ran.[^1] The toll rose.[^2]\n\n"
        + "[^1]: Smith, *The River*, 12.\n[^2]: Smith (n 1) 30.\n",
    )
    write_file(
      "two.md",
      "It opened[^1] and flooded.[^2] On the cost see Note 2.\n\n"
        + "[^1]: Jones, *Bridges* 2 (1901).\n"
        + "[^2]: Jones, supra note 1, 2. Compare Brown, 12 n. 2, and Jones 1901 (n 1).\n",
    )
    expect run_command("--mentions one.md two.md") == CommandResult {
      stdout: "The ferry ran.[^1] The toll rose.[^2]\n\n"
        + "It opened[^3] and flooded.[^4] On the cost see Note 4.\n\n"
        + "[^1]: Smith, *The River*, 12.\n\n[^2]: Smith (n 1) 30.\n\n"
        + "[^3]: Jones, *Bridges* 2 (1901).\n\n"
        + "[^4]: Jones, supra note 3, 2. Compare Brown, 12 n. 2, and Jones 1901 (n 3).\n",
      stderr: "two.md:1: renumbered mention: Note 2 is now Note 4\n"
        + "two.md:4: renumbered mention: note 1 is now note 3\n"
        + "two.md:4: skipped mention: n. 2 follows a number\n"
        + "two.md:4: renumbered mention: (n 1 is now (n 3\n",
    }
  })
}

test "without --mentions, they're left alone" with scenarios {
  with_tool(() => {
    write_file(
      "one.md",
      "The ferry ran.[^1] The toll rose.[^2]\n\n"
        + "[^1]: Smith, *The River*, 12.\n[^2]: Smith (n 1) 30.\n",
    )
    write_file(
      "two.md",
      "It opened[^1] and flooded.[^2] On the cost see Note 2.\n\n"
        + "[^1]: Jones, *Bridges* 2 (1901).\n"
        + "[^2]: Jones, supra note 1, 2. Compare Brown, 12 n. 2, and Jones 1901 (n 1).\n",
    )
    expect run_command("one.md two.md") == CommandResult {
      stdout: "The ferry ran.[^1] The toll rose.[^2]\n\n"
        + "It opened[^3] and flooded.[^4] On the cost see Note 2.\n\n"
        + "[^1]: Smith, *The River*, 12.\n\n[^2]: Smith (n 1) 30.\n\n"
        + "[^3]: Jones, *Bridges* 2 (1901).\n\n"
        + "[^4]: Jones, supra note 1, 2. Compare Brown, 12 n. 2, and Jones 1901 (n 1).\n",
    }
  })
}

test "mentions of ranges and lists" with scenarios {
  with_tool(() => {
    write_file(
      "a.md",
      "A[^22] b[^21] c[^new] d[^23] e.[^24]\n\n"
        + "See nn. 21–3. See notes 21--22, 24, and 23. See footnotes 23 to 24 or 21. See n.23-4.\n\n"
        + "[^21]: Ash.\n[^22]: Beech.\n[^23]: Cedar.\n[^24]: Elm.\n[^new]: Fir.\n",
    )
    expect run_command("--mentions a.md") == CommandResult {
      stdout: "A[^1] b[^2] c[^3] d[^4] e.[^5]\n\n"
        + "See nn. 1, 2, 4. See notes 1--2, 5, and 4. See footnotes 4 to 5 or 2. See n.4-5.\n\n"
        + "[^1]: Beech.\n\n[^2]: Ash.\n\n[^3]: Fir.\n\n[^4]: Cedar.\n\n[^5]: Elm.\n",
      stderr: "a.md:3: renumbered mention: nn. 21–3 is now nn. 1, 2, 4\n"
        + "a.md:3: renumbered mention: notes 21--22, 24, and 23 is now notes 1--2, 5, and 4\n"
        + "a.md:3: renumbered mention: footnotes 23 to 24 or 21 is now footnotes 4 to 5 or 2\n"
        + "a.md:3: renumbered mention: n.23-4 is now n.4-5\n",
    }
  })
}

test "a lost mention is left whole, and gives 1" with scenarios {
  with_tool(() => {
    write_file("one.md", "First.[^7]\n\n[^7]: Ash.\n")
    write_file(
      "two.md",
      "A[^1] b[^x] c.[^2]\n\nSee note 7.\nSee notes 1 and 3.\nSee nn. 2–1.\nSee note 1–2.\n"
        + "See notes 1–99999999999999999999.\nSee fn. 2.\n\n"
        + "[^1]: Beech.\n[^x]: Cedar.\n[^2]: Elm.\n[^3]: Fir, as in note 1.\n",
    )
    expect run_command("--mentions one.md two.md") == CommandResult {
      exit_code: 1,
      stdout: "First.[^1]\n\nA[^2] b[^3] c.[^4]\n\nSee note 7.\nSee notes 1 and 3.\nSee nn. 2–1.\n"
        + "See note 1–2.\nSee notes 1–99999999999999999999.\nSee fn. 4.\n\n[^1]: Ash.\n\n"
        + "[^2]: Beech.\n\n[^3]: Cedar.\n\n[^4]: Elm.\n\n<!-- Unused notes -->\n\n"
        + "[^unused-3]: Fir, as in note 2.\n",
      stderr: "two.md:3: lost mention: note 7 can't be renumbered\n"
        + "two.md:4: lost mention: notes 1 and 3 can't be renumbered\n"
        + "two.md:5: lost mention: nn. 2–1 can't be renumbered\n"
        + "two.md:6: lost mention: note 1–2 can't be renumbered\n"
        + "two.md:7: lost mention: notes 1–99999999999999999999 can't be renumbered\n"
        + "two.md:8: renumbered mention: fn. 2 is now fn. 4\n"
        + "two.md:13: unused note: [^3] (now [^unused-3]) is set aside\n"
        + "two.md:13: renumbered mention: note 1 is now note 2\n",
    }
  })
}

test "--mentions with --place section" with scenarios {
  with_tool(() => {
    write_file(
      "a.md",
      "# One\n\nSee note 1 below, and note 5.[^a]\n\n# Two\n\nB[^2] c.[^1]\n\n"
        + "[^a]: Ash.[^5]\n[^5]: Beech.\n[^1]: Cedar.\n[^2]: Elm.\n\n"
        + "    Against this, see\n    n. 5 above.\n",
    )
    expect run_command("--mentions --place section a.md") == CommandResult {
      stdout: "# One\n\nSee note 4 below, and note 2.[^1]\n\n[^1]: Ash.[^2]\n\n[^2]: Beech.\n\n"
        + "# Two\n\nB[^3] c.[^4]\n\n[^3]: Elm.\n\n    Against this, see\n    n. 2 above.\n\n"
        + "[^4]: Cedar.\n",
      stderr: "a.md:3: renumbered mention: note 1 is now note 4\n"
        + "a.md:3: renumbered mention: note 5 is now note 2\n"
        + "a.md:15: renumbered mention: n. 5 is now n. 2\n",
    }
  })
}

test "what only looks like a mention is left alone" with scenarios {
  with_tool(() => {
    write_file(
      "a.md",
      "A.[^2] A keynote 2, note 2a, note 2.5, Smith, N. 2, and `note 2`.\n"
        + "Please note <!-- -->2 things. <!-- note 2 --> See [note 2] and [this](/u \"note 2\").\n"
        + "Brown, p. 9, note 2, differs [but see note\u{a0}2].\n\n[note 2]: /v\n\n[^2]: Ash.\n",
    )
    expect run_command("--mentions a.md") == CommandResult {
      stdout: "A.[^1] A keynote 2, note 2a, note 2.5, Smith, N. 2, and `note 2`.\n"
        + "Please note <!-- -->2 things. <!-- note 2 --> See [note 2] and [this](/u \"note 2\").\n"
        + "Brown, p. 9, note 2, differs [but see note\u{a0}1].\n\n[note 2]: /v\n\n[^1]: Ash.\n",
      stderr: "a.md:3: skipped mention: note 2 follows a number\n"
        + "a.md:3: renumbered mention: note\u{a0}2 is now note\u{a0}1\n",
    }
  })
}

test "a mention's new number doesn't begin a list" with scenarios {
  with_tool(() => {
    write_file(
      "a.md",
      "A.[^2] On this, see note\n2. It says more.\n\n"
        + "> B.[^1] See notes 1 and\n> 2 as well.\n\n[^1]: Ash.\n[^2]: Beech.\n",
    )
    expect run_command("--mentions a.md") == CommandResult {
      stdout: "A.[^1] On this, see note\n1\\. It says more.\n\n"
        + "> B.[^2] See notes 2 and\n> 1 as well.\n\n[^1]: Beech.\n\n[^2]: Ash.\n",
      stderr: "a.md:1: renumbered mention: note 2 is now note 1\n"
        + "a.md:4: renumbered mention: notes 1 and 2 is now notes 2 and 1\n",
    }
  })
}

test "with --place inline, a mentioned note keeps a number" with scenarios {
  with_tool(() => {
    write_file(
      "a.md",
      "A[^1] b[^2] c[^3] d.^[But see note 2.]\n\n"
        + "[^1]: Ash.\n[^2]: Beech.\n[^3]: Cedar, 40 n. 1.\n",
    )
    expect run_command("--mentions --place inline a.md") == CommandResult {
      stdout: "A^[Ash.] b[^1] c^[Cedar, 40 n. 1.] d.^[But see note 1.]\n\n[^1]: Beech.\n",
      stderr: "a.md:1: renumbered mention: note 2 is now note 1\n"
        + "a.md:4: not inline: [^2] (now [^1]) is mentioned by number\n"
        + "a.md:5: skipped mention: n. 1 follows a number\n",
    }
  })
}

test "--unused puts the unused notes in a file of their own" with scenarios {
  with_tool(() => {
    write_file(
      "one.md",
      "# The river\n\nThe ferry ran until 1911.[^1]\n\n[^1]: Parish records.\n\n"
        + "[^2]: Cut from the first draft.\n",
    )
    write_file(
      "two.md",
      "# The bridge\n\nIt opened that spring.[^1]\n\n[^1]: The date is disputed.\n\n"
        + "[^2]: Cut from the second.\n\n    It had two paragraphs.\n",
    )
    document = "# The river\n\nThe ferry ran until 1911.[^1]\n\n"
      + "# The bridge\n\nIt opened that spring.[^2]\n\n"
      + "[^1]: Parish records.\n\n[^2]: The date is disputed.\n"
    notes = "[^unused-2]: Cut from the first draft.\n\n"
      + "[^unused-2-2]: Cut from the second.\n\n    It had two paragraphs.\n"
    stderr = "one.md:7: unused note: [^2] (now [^unused-2]) is set aside in cut.md\n"
      + "two.md:7: unused note: [^2] (now [^unused-2-2]) is set aside in cut.md\n"
    expect run_command("--unused cut.md one.md two.md")
      == CommandResult { stdout: document, stderr }
    expect read_file("cut.md") == notes
    expect run_command("cut.md") == CommandResult {
      stdout: "<!-- Unused notes -->\n\n{notes}",
      stderr: "cut.md:1: unused note: [^unused-2] (now [^unused-2]) is set aside\n"
        + "cut.md:3: unused note: [^unused-2-2] (now [^unused-2-2]) is set aside\n",
    }

    remove_file("cut.md")
    expect run_command("--unused cut.md -o out.md one.md two.md") == CommandResult { stderr }
    expect read_file("out.md") == document and read_file("cut.md") == notes
  })
}

const stale = "[^unused-stale]: From the last run.\n"

test "the unused notes' file is replaced, even when the exit code is 1" with scenarios {
  with_tool(() => {
    write_file("cut.md", stale)
    write_file(
      "a.md",
      "# Tolls\n\nA penny,[^toll] or two.[^lost]\n\n# Floods\n\nThere were three.[^flood]\n\n"
        + "[^flood]: In 1912, 1927 and 1947.\n[^old]: An aside.[^older]\n[^older]: Its source.\n"
        + "[^toll]: Each way.\n",
    )
    expect run_command("--place section --unused ./cut.md a.md") == CommandResult {
      exit_code: 1,
      stdout: "# Tolls\n\nA penny,[^1] or two.[^missing-lost]\n\n[^1]: Each way.\n\n"
        + "# Floods\n\nThere were three.[^2]\n\n[^2]: In 1912, 1927 and 1947.\n",
      stderr: "a.md:3: missing note: [^lost] (now [^missing-lost]) has no note in this file\n"
        + "a.md:10: unused note: [^old] (now [^unused-old]) is set aside in ./cut.md\n"
        + "a.md:11: unused note: [^older] (now [^unused-older]) is set aside in ./cut.md\n",
    }

    notes = "[^unused-old]: An aside.[^unused-older]\n\n[^unused-older]: Its source.\n"
    expect read_file("cut.md") == notes
    expect run_command("cut.md").stdout == "<!-- Unused notes -->\n\n{notes}"
  })
}

test "if no note is unused, their file is written empty" with scenarios {
  with_tool(() => {
    write_file("cut.md", stale)
    write_file("a.md", "Nothing was cut.[^x]\n\n[^x]: Not a word.\n")
    for file in ["cut.md", "new.md"] {
      expect run_command("--unused {file} a.md")
        == CommandResult { stdout: "Nothing was cut.[^1]\n\n[^1]: Not a word.\n" }
      expect read_file(file) == ""
      expect run_command(file) == CommandResult {}
    }
  })
}

test "--unused with --place inline and --mentions" with scenarios {
  with_tool(() => {
    write_file(
      "essay.md",
      "The ferry ran.[^1] It stopped.[^2] See note 2.\n\n[^1]: Daily.\n\n[^2]: In 1911.\n\n"
        + "<!-- Unused notes -->\n\n[^unused-3]: Set aside before.\n",
    )
    expect run_command("--place inline --mentions --unused cut.md essay.md") == CommandResult {
      stdout: "The ferry ran.^[Daily.] It stopped.[^1] See note 1.\n\n[^1]: In 1911.\n",
      stderr: "essay.md:1: renumbered mention: note 2 is now note 1\n"
        + "essay.md:5: not inline: [^2] (now [^1]) is mentioned by number\n"
        + "essay.md:9: unused note: [^unused-3] (now [^unused-3]) is set aside in cut.md\n",
    }

    expect read_file("cut.md") == "[^unused-3]: Set aside before.\n"
  })
}

test "the unused notes' file has the document's line breaks" with scenarios {
  with_tool(() => {
    expect run_command("- --unused cut.md", input: "a\r\n[^x]: b\r\n[^y]: c").stdout == "a\r\n"
    expect read_file("cut.md") == "[^unused-x]: b\r\n\r\n[^unused-y]: c\r\n"
  })
}

test "--unused needs a file that's neither a source nor the document's" with scenarios {
  with_tool(() => {
    write_file("old.md", "old")
    for (options, message) in [
      ("--unused", "--unused"),
      ("--unused -", "--unused"),
      ("--unused --mentions", "--unused"),
      ("--unused ./b.md -o new.md", "the output is one of the sources"),
      ("--unused new.md -o b.md", "the output is one of the sources"),
      ("--unused ./old.md -o old.md", "--unused names the document's own file"),
      ("--unused ./new.md -o new.md", "--unused names the document's own file"),
    ] {
      result = run_command("a.md b.md {options}")
      expect result.exit_code == 2 and result.stdout == "" and result.stderr.contains(message)
      expect read_file("b.md") == second and read_file("old.md") == "old"
      expect read_file("new.md") is none
    }
  })
}

test "forgetting the FILE after --unused doesn't cost a draft" with scenarios {
  with_tool(() => {
    one = "# The river\n\nThe ferry ran until 1911.[^ferry]\n\n[^ferry]: Parish records.\n"
    write_file("one.md", one)
    write_file(
      "two.md",
      "It opened that spring.[^1]\n\n[^1]: The date is disputed.\n\n[^2]: Cut from the second.\n",
    )
    expect run_command("--unused one.md two.md") == CommandResult {
      exit_code: 2,
      stderr: "footnote-tidier: nothing was written, as one.md doesn't look like unused notes\n",
    }

    expect read_file("one.md") == one
    expect run_command("one.md") == CommandResult { stdout: one.replace("^ferry", "^1") }
    write_file("cut.md", "")
    expect run_command("--unused cut.md two.md") == CommandResult {
      stdout: "It opened that spring.[^1]\n\n[^1]: The date is disputed.\n",
      stderr: "two.md:5: unused note: [^2] (now [^unused-2]) is set aside in cut.md\n",
    }
  })
}

test "--unused replaces just the files that are empty or begin as unused notes" (
  seed: u32,
  rest: List<u8>,
) with scenarios {
  var rng = random.new(seed)
  lead = ["", "", "", "\n", " ", "\u{feff}", "<!-- Unused notes -->\n\n"][rng.below(7)]
  label = ["[^unused-", "[^unused-", "[^Unused-", "[^unused]", "[^missing-"][rng.below(5)]
  whole = concat([lead, label, rest])
  contents = whole[..if rng.below(2) == 0 { whole.size } else { rng.below(whole.size) }]
  with_tool(() => {
    write_file("cut.md", contents)
    result = run_command("- --unused cut.md -o out.md", input: "a\n\n[^x]: b")
    if contents.is_empty() or contents.starts_with("[^unused-") {
      expect result.exit_code == 0 and read_file("cut.md") == "[^unused-x]: b\n"
    } else {
      expect result.exit_code == 2 and result.stderr.contains("cut.md doesn't look like unused")
      expect scenarios.read_file_bytes("cut.md") == copy contents and read_file("out.md") is none
    }
  })
}

test "--unused doesn't replace a file that it can't read" with scenarios {
  with_tool(() => {
    write_file("cut.md", each("", stale))
    scenarios.main_host().run_function(() => file_details.chmod("cut.md", 0o200))
    result = run_command("a.md --unused cut.md -o out.md")
    expect result.exit_code == 2 and result.stderr.contains("cut.md doesn't look like unused")
    expect read_file("out.md") is none
  })
}

test "--unused accepts any file that it wrote" with scenarios {
  label = each("x", "unused-", "UNUSED-x", "missing-x", "注")
  note = each("", " b", "\n\n        code", " b[^y]\n> [^y]: c")
  source = "{each("", "\u{feff}", "a\r\n")}[^{label}]:{note}\n"
  with_tool(() => {
    for input in [source[..], source[..], "a", "a"] {
      expect run_command("- --unused cut.md", input: input).exit_code == 0
    }
  })
}

test "a path that can't be saved to gives 3, and neither file changes" with scenarios {
  with_tool(() => {
    write_file("old.md", stale)
    expect run_command("a.md --unused nowhere/cut.md") == CommandResult {
      exit_code: 3,
      stderr: "footnote-tidier: couldn't write the unused notes: \"nowhere/cut.md\": no such file or folder\n",
    }

    for options in [
      "--unused nowhere/cut.md -o old.md",
      "--unused b.md/cut.md -o old.md",
      "--unused b.md/cut.md -o new.md",
      "--unused old.md -o nowhere/out.md",
    ] {
      expect run_command("a.md {options}").exit_code == 3
      expect read_file("old.md") == stale and read_file("new.md") is none
    }
  })
}

test "a run that's refused leaves the unused notes' file alone" with scenarios {
  with_tool(() => {
    write_file("cut.md", stale)
    expect run_command("a.md c.md --unused cut.md").exit_code == 2
    expect run_command("- --unused cut.md", input: "[sic](see^[a note])").exit_code == 3
    expect read_file("cut.md") == stale
  })
}

test "--unused can't take away the definition of a link that the document uses" with scenarios {
  with_tool(() => {
    write_file(
      "a.md",
      "See the [old map].\n\n[^cut]: Cut from this draft.\n\n    [old map]: http://a.example/map\n",
    )
    expect run_command("--unused cut.md a.md") == CommandResult {
      exit_code: 3,
      stderr: "footnote-tidier: nothing was written, as moving the notes would change how this reads: \"[old map]\"\n",
    }

    expect read_file("cut.md") is none
  })
}

test "whatever fails, a new document's unused notes have been saved" with scenarios {
  with_tool(() => {
    write_file("a.md", "a\n\n[^x]: b\n")
    write_file("out.md", "old")
    write_file("cut.md", stale)
    result = simulate(() => run_command("a.md -o out.md --unused cut.md"))
    saved = (read_file("out.md") else "", read_file("cut.md") else "")
    notes = "[^unused-x]: b\n"
    expect saved == ("a\n", notes)
      or (result.exit_code != 0 and (saved == ("old", notes) or saved == ("old", stale)))
  })
}

test "two runs that share the unused notes' file act as if one ran after the other" with scenarios {
  with_tool(() => {
    write_file("a.md", "a\n\n[^x]: b\n")
    check_concurrent("a.md -o one.md --unused cut.md", "b.md -o two.md --unused cut.md")
  })
}

const readme: [u8] = embed "../README.md"
const opening: Str = embed "../example/opening.md"
const ending: Str = embed "../example/ending.md"

test "the README's example shows its input, and runs as shown" with scenarios {
  files = [("example/opening.md", opening.bytes), ("example/ending.md", ending.bytes)]
  arguments = "--place section example/opening.md example/ending.md"
  scenarios.run(main, autostart: false, files: files, () => {
    result = run_command(arguments)
    expect result.exit_code == 1 and readme.contains("    out/footnote-tidier {arguments}\n")
    for block in [opening, ending, result.stdout[..], result.stderr[..]] {
      after = readme.cut_bytes(":\n\n{indented(block, "    ")}\n").1
      expect after is some(rest) and not rest.starts_with(" ")
    }
  })
}
