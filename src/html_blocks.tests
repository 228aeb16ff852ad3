import random
import ./helpers { pick, tidied, with_mentions }
import ./read_back
import ./writer { Placement }

test "code in a block of HTML is left alone" {
  text = "<div class=\"highlight\"><pre><code>grep \"^[0-9]\" log\ngrep \"[^b]\" log\n"
    + "</code></pre></div>\n\n"
    + "<table>\n<tr><td><code>^[a-z]+$</code></td><td>Letters%</td></tr>\n</table>\n\n"
    + "%: Lower case only.\n"
  expect tidied(text.replace("%", "[^b]")) == text.replace("%", "[^1]")
}

// Each `%` is a reference that counts.
const block_starts: List<Text> = [
  "<div>",
  "<TABLE>\n    <tr><td>%</td><td>",
  "a\n<figure class=\"<code>\">% ",
  "<a href=\"b\">\n",
  "</span>\n%",
  "<div><!-- <pre> -->`<code>`%",
  "<div>``<pre>``%",
  "<div>\n<!-- b -->\n    <p>%",
  "<div>\n<pre>b</pre>",
  "<div>\n- b%",
  "<div>\n***\n",
]

// Anywhere else, each of these would be Markdown.
const code: List<Text> = [
  "^[0-9]",
  "[^x]",
  " note 7 ",
  "^[",
  "]",
  "`",
  "\\",
  "|",
  "<!--",
  "</coded>",
  "é",
  "\n[^x]: b",
  "\n# b",
  "\n- b",
  "\n> b",
  "\n: b",
  "\n~~~",
  "\n-|-",
  "\n---\nb: c\n---",
  "\n\t^[b]",
  "\n:::",
  "\n<!-- Unused notes -->",
]

test "code in a block of HTML is as it was, and the references around it count" (
  seed: u32,
  placement: Placement,
) {
  var rng = random.new(seed), block = pick(edit rng, block_starts)
  for index in reverse 0..=rng.below(3) {
    name = pick(edit rng, ["pre", "code", "code", "CODE", "script", "style", "textarea"])
    block.add("b<{name}{pick(edit rng, [">", " class=\"^[b]\">", "\nid=b>"])}")
    for _ in 0..rng.below(6) { block.add(pick(edit rng, code)) }
    if index == 0 and rng.below(3) == 0 { break }
    block.add("{pick(edit rng, ["", "\n"])}</{name}{pick(edit rng, [">", " >"])}")
    block.add(pick(edit rng, ["", "%", "\nb%"]))
  }

  (start, margin) = [("", ""), ("> ", "> "), ("- ", "  "), ("[^1]: ", "    ")][rng.below(4)]
  text = "a[^1][^1]%%\n\n{start}{block.replace("\n", "\n{margin}")}\n\nc%\n"
  other: Text = if start.has('^') { "" } else { "\n[^1]: b\n" }
  document = with_mentions("{text.replace("%", "[^7]")}{other}\n[^7]: n\n", placement).document
  expect document.contains("{start}{block.replace("\n", "\n{margin}").replace("%", "[^2]")}\n\n")
  expect document.contains("\nc[^2]\n") and document.contains("\n[^2]: n\n")
  expect not document.contains("[^3]")
}

test "a block of HTML ends with its container" {
  text = "> <div><code>[^x]\n- b%\n\n%: n\n"
  expect with_mentions(text.replace("%", "[^x]")).document == text.replace("%", "[^1]")
}

test "code that's never closed ends with its block, even if its tag begins a line" {
  later = each("", "<pre>\n[^x]\n</pre>\n\n")
  text = "<div>{each("", "\n", "\n  ")}<{each("pre", "code")}>^[a]\n</div>\n\nb%\n\n{later}%: n\n"
  expect with_mentions(text.replace("%", "[^x]")).document == text.replace("%", "[^1]")
}

test "a `<pre>` that begins a line runs on over blank lines to its closing tag" {
  text = "<div>\n<pre>a\n\n^[b]\n</PRE>\n</div>\n"
  expect with_mentions(text).document == text
}

test "a script, a quoted tag, open code and a `<pre>` can all be in one essay" {
  text = "<div><script>a = b^[0]</script> One.[^b]\nWrite `<code>` here.[^a]\n<code>open^[1]\n"
    + "</div>\n\nTwo.^[Cedar.]\n\n<pre>\nx^[2]\n\ny[^a]\n</pre>\n\n[^a]: Ash.\n\n[^b]: Beech.\n"
  expect tidied(text)
    == "<div><script>a = b^[0]</script> One.[^1]\nWrite `<code>` here.[^2]\n<code>open^[1]\n"
      + "</div>\n\nTwo.[^3]\n\n<pre>\nx^[2]\n\ny[^a]\n</pre>\n\n"
      + "[^1]: Beech.\n\n[^2]: Ash.\n\n[^3]: Cedar.\n"
}

test "outside a block of HTML, what's between those tags is prose" {
  start = each("", "a ", "<i>a</i>\n", "a\n<br>\n", "<http://a>\n", "<div>\n\n", "<!-- a -->\n")
  expect with_mentions("{start}<code>^[b]</code>").document
    == "{start}<code>[^1]</code>\n\n[^1]: b\n"
}

test "backticks beside code don't quote its tag" {
  text = "<div>{each("`a`", "` ", "``a`` ")}<code>`^[b]</code> `c`\n"
  expect with_mentions(text).document == text
}

test "no other element hides a reference" {
  tag = each("<kbd>", "<coded>", "<pre-b>", "</code>", "< code>")
  expect with_mentions("<div>{tag}^[b]").document == "<div>{tag}[^1]\n\n[^1]: b\n"
}

test "each of the rules for a tag's name has its own answer to a slash" {
  expect raw_closer("<PRE a>") == "</pre>" and raw_closer("<pre/>") is none
  expect starts_block("<hr/>") and not starts_block("<hr/a>")
  expect tag_name("<code/a>", "<") == "code" and tag_name("<code:a>", "<") is none
}

test "a note doesn't take along the closing tag below it" {
  expect tidied("<details>\n\na[^x]\n\n[^x]: b\n</details>\n\nc")
    == "<details>\n\na[^1]\n\n</details>\n\nc\n\n[^1]: b\n"
}

test "a note with two paragraphs of HTML doesn't go inline" {
  expect tidied("a[^x]\n\n[^x]: <p>b</p>\n    <p>c</p>", :inline)
    == "a[^1]\n\n[^1]: <p>b</p>\n    <p>c</p>\n"
}

test "a note only goes inline in a block of HTML if it reads the same there" {
  (note, goes_inline) = each(
    ("<code>b</code>", true),
    ("<code>b", false),
    ("<code>[^2]</code>", false),
    ("<code>note 2</code>", false),
  )
  text = "<p>a[^1] c[^2][^2]</p>\n\n[^1]: {note}\n\n[^2]: d\n"
  expect with_mentions(text, :inline).document
    == if goes_inline { "<p>a^[{note}] c[^1][^1]</p>\n\n[^1]: d\n" } else { text }
}

test "a note whose own block of HTML has code doesn't go inline, where that would be prose" {
  text = "a[^1]\n\n[^1]: <code>\n    [^x]\n    </code>\n"
  expect with_mentions(text, :inline).document == text
}

test "a heading doesn't end a block of HTML, and notes aren't put there if that would" {
  text = "a%\n\n<div>\n# b\n<code>^[c]</code>\n\n%: n\n"
  expect with_mentions(text.replace("%", "[^x]")).document == text.replace("%", "[^1]")
  expect with_mentions(text.replace("%", "[^x]"), :section) fails read_back.Misread { .. }
}

test "an inline note keeps its code in a block of HTML, and isn't moved where that would be prose" {
  text = "<p>a^[<code>{each("^[b]", "[^x]")}</code>]</p>\n"
  expect with_mentions(text, :inline).document == text
  expect with_mentions(text, :end) fails read_back.Misread { .. }
}
