// Returns the letters that aren't protected.
fn exposed(title: Str) -> Text {
  chars = title.char_list()
  protection = find_protection(chars)
  var letters = ""
  for at, c in chars {
    if unicode.is_letter(c) and protection[at] == :exposed { letters.push_char(c) }
  }

  letters
}

test "protection covers a formula, a group or a command, and ends with it" {
  middle = each(
    `{X {Y} Z}`,
    `{X \} Y \{ Z}`,
    `{\"O}`,
    `$X$`,
    `$X$$Y$`,
    `$$X$$`,
    `$X \$ Y \\$`,
    `$X \text{ if $Y$ } Z$`,
    `$\{X\}$`,
    `\(X\)`,
    `\[X\]`,
    `\begin{math}X\end{math}`,
    `\LaTeX\`,
    `\Bbb R`,
  )

  expect exposed("a {middle} b {middle} c") == "abc"
}

test "an escaped dollar or backslash begins no formula" {
  expect exposed(`a \$ b \$ c \\(d)`) == "abcd"
}

test "an unmatched mark protects the whole title" {
  expect exposed(each(`a $5 for $X$ b`, `a \(X`, `a \) \(X\)`, `a $$X$`)) == ""
}
