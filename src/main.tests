// These tests run the real main on a simulated machine.
import server/scenarios {
  CommandResult, check_all_or_nothing, check_concurrent, read_file, run_command, write_file,
}

const first = "# One\n\nA[^x].\n\n[^x]: Ex.\n"
const second = "# Two\n\nB[^x].\n\n[^x]: Why.\n"
const both = "# One\n\nA[^1].\n\n# Two\n\nB[^2].\n\n[^1]: Ex.\n\n[^2]: Why.\n"

fn with_tool(scene: fn()) {
  scenarios.run(main, autostart: false, files: [("a.md", first), ("b.md", second)], scene)
}

test "the document is printed, or saved" with scenarios {
  with_tool(() => {
    expect run_command("a.md b.md") == CommandResult { stdout: both }
    expect run_command("a.md -", input: second) == CommandResult { stdout: both }
    expect run_command("a.md b.md -o out.md") == CommandResult {}
    expect read_file("out.md") == both
  })
}

test "line breaks follow the first file's" with scenarios {
  with_tool(() => {
    write_file("crlf.md", first.replace("\n", "\r\n"))
    expect run_command("crlf.md b.md") == CommandResult { stdout: both.replace("\n", "\r\n") }
  })
}

test "a source is never overwritten" with scenarios {
  with_tool(() => {
    result = run_command("a.md b.md -o ./b.md")
    expect result.exit_code == 2 and result.stderr.contains("the output is one of the sources")
    expect read_file("b.md") == second
  })
}

test "nothing is written unless every source can be read" with scenarios {
  with_tool(() => {
    expect run_command("a.md c.md -o out.md") == CommandResult {
      exit_code: 2,
      stderr: "footnote-tidier: \"c.md\": no such file or folder\n",
    }

    write_file("latin1.md", [u8(0xe9)])
    expect run_command("a.md latin1.md -o out.md").exit_code == 2
    expect run_command("- -o out.md", input: [0xe9]).exit_code == 2
    expect run_command("-o out.md").exit_code == 2
    expect read_file("out.md") is none
  })
}

test "a document that can't be saved gives 3" with scenarios {
  with_tool(() => { expect run_command("a.md -o nowhere/out.md").exit_code == 3 })
}

test "whatever fails, the saved document is the old one or the new one" with scenarios {
  with_tool(() => {
    write_file("out.md", "old")
    check_all_or_nothing("a.md b.md -o out.md")
  })
}

test "two runs that save one file act as if one ran after the other" with scenarios {
  with_tool(() => check_concurrent("a.md -o out.md", "b.md -o out.md"))
}

test "--place section" with scenarios {
  with_tool(() => {
    expect run_command("a.md b.md --place section --section-level 1")
      == CommandResult { stdout: "# One\n\nA[^1].\n\n[^1]: Ex.\n\n# Two\n\nB[^2].\n\n[^2]: Why.\n" }
    expect run_command("a.md --place section --section-level 7").exit_code == 2
    expect run_command("a.md --section-level 1").exit_code == 2
  })
}

test "findings go to standard error, and only a fault gives 1" with scenarios {
  with_tool(() => {
    expect run_command("-", input: "a[^1]") == CommandResult {
      exit_code: 1,
      stdout: "a[^missing-1]\n",
      stderr: "stdin:1: missing note: [^1] (now [^missing-1]) has no note in this file\n",
    }

    expect run_command("- --place inline", input: "a[^1]\n\n[^1]: b\n[^2]: c") == CommandResult {
      stdout: "a^[b]\n\n<!-- Unused notes -->\n\n[^unused-2]: c\n",
      stderr: "stdin:4: unused note: [^2] (now [^unused-2]) is set aside\n",
    }
  })
}

// Without the space, `(see[^1])` would be a link's address, and the reference would be lost.
test "a document that would be misread isn't written" with scenarios {
  with_tool(() => {
    expect run_command("- -o out.md", input: "[sic](see^[a note])") == CommandResult {
      exit_code: 3,
      stderr: "footnote-tidier: nothing was written, as moving the notes would change how this reads: \"[sic](see\"\n",
    }

    expect read_file("out.md") is none
  })
}

test "a link that two drafts give different addresses is a fault" with scenarios {
  with_tool(() => {
    write_file(
      "one.md",
      "One[^a]\n\n[^a]: See [the register][1].\n\n[1]: http://a.example/register\n",
    )
    write_file("two.md", "Two[^a]\n\n[^a]: See [the map][1].\n\n[1]: http://b.example/map\n")
    expect run_command("one.md two.md") == CommandResult {
      exit_code: 1,
      stdout: "One[^1]\n\n[1]: http://a.example/register\n\nTwo[^2]\n\n[1]: http://b.example/map\n\n"
        + "[^1]: See [the register][1].\n\n[^2]: See [the map][1].\n",
      stderr: "two.md:5: repeated link: [1] has another address at one.md:5\n",
    }
  })
}

test "a link that's defined twice with the same address isn't" with scenarios {
  with_tool(() => {
    one = "See [Old Map].\n\n[Old Map]: http://a.example/map\n"
    two = "See [old map].\n\n[old  map]: <http://a.example/map> \"The map\"\n\n"
      + "```\n[Old Map]: http://b.example/other\n```\n"
    write_file("one.md", one)
    write_file("two.md", two)
    expect run_command("one.md two.md") == CommandResult { stdout: "{one}\n{two}" }
  })
}

test "a reference that would become a link's text isn't written" with scenarios {
  with_tool(() => {
    write_file("text.md", "Text^[a note][name]\n")
    write_file("link.md", "[name]: http://a.example/\n")
    expect run_command("text.md link.md") == CommandResult {
      exit_code: 3,
      stderr: "footnote-tidier: nothing was written, as moving the notes would change how this reads: \"Text^[a note][name]\"\n",
    }
  })
}

const readme: [u8] = embed "../README.md"
const opening: [u8] = embed "../example/opening.md"
const ending: [u8] = embed "../example/ending.md"

fn indented(text: Str) -> Text {
  text.lines().map(line => if line.is_empty() { "\n" } else { "    {line}\n" }).join("")
}

test "the README's example" with scenarios {
  with_tool(() => {
    write_file("opening.md", opening)
    write_file("ending.md", ending)
    result = run_command("--place section opening.md ending.md")
    expect result.exit_code == 1
    expect readme.contains(
      "prints:\n\n{indented(result.stdout)}\nand lists:\n\n{indented(result.stderr)}\n|"
    )
  })
}
