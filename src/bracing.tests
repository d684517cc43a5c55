fn braced(title: Str, names: [Str]) -> Text {
  brace_names(title, NameList(names.map(name => copy name.bytes)))
}

test "punctuation or a formula may touch a match" {
  (before, after) = each(
    ("", ""),
    ("non-", "'s"),
    ("(", ")"),
    ("a~", "/b"),
    (`\& `, "–b"),
    (`$x$`, `$_2$`),
    (`$$x$$`, `$$y$$`),
    (`\(x\)`, `\(y\)`),
    (`\[x\]`, `\[y\]`),
    (`\begin{math}x\end{math}`, `\begin {math}y\end {math}`),
  )

  expect braced("{before}Lie{after}", ["Lie"]) == "{before}\{Lie}{after}"
}

test "no letter, digit, group or command may touch a match" {
  title = each(
    each("a", "é", "e\u{301}", "2", `{a}`, `{a}{}`, `\'`, `\,`, `a\ `, `\emph `, `\{a\}`) + "Lie",
    "Lie" + each("s", "é", "\u{301}", "2", `{a}`, `{}{a}`, `\'e`, `\,`, `\ a`, `\dots`, `\$`, `\`),
    `\emph` + each(`{L}ie`, ` {L}ie`),
  )

  expect braced(title, ["Lie"]) == title
}

test "a group that prints no letter may not touch a match" {
  group = each(`{\textquoteleft}`, `{\noopsort{a}}`)
  for title in ["{group}Lie", "Lie{group}"] { expect braced(title, ["Lie"]) == title }
}

test "a match has no part of a formula, and isn't inside braces or a command" {
  title = each(
    `$a Lie b$`,
    `$\text{if $x$ Lie}$`,
    `{a Lie b}`,
    `{$x$Lie$y$}`,
    `\{ Lie \}`,
    `de {Rham complex}`,
    `{on de} Rham`,
    `\Lie`,
    `GL\(n\)`,
    `Gau\ss and`,
    `end\`,
  )

  expect braced(title, ["Lie", "de Rham", `GL\(n\)`, `Gau\ss`, `end\`]) == title
}

test "a title with an unmatched mark has no matches" {
  title = "Lie " + each(`$5`, `\(x`, `\) \(`, `\begin{math}`, `{$} {$}`, `{\}`)
  expect braced(title, ["Lie"]) == title
}

test "a match keeps the title's spelling" {
  (name, title) = each(
    (`Erd\H{o}s`, each(`Erd\H{o}s`, `Erd\H os`, `Erd{\H o}s`, `Erd\H {o}s`)),
    (each("de Rham", "de~Rham"), each("de Rham", "de~Rham", `{de} {R}ham`, `{de }{Rham}`)),
    ("Lie", each(`{}Lie`, `Lie{}`, `{Lie}{}`)),
    (`Gau\ss`, each(`Gau\ss`, `Gau\ss{}`, `Gau{\ss}`, `Gau\ss `)),
  )

  expect braced("({title})", [name]) == "(\{{title}})"
}

test "a name doesn't match another spelling of its letters" {
  title = each("Erdős", `ERD\H{O}S`, `erd\H os`, `Erd{\H} os`, `Pe\ na`)
  expect braced(title, [`Erd\H{o}s`, `Pe\~na`]) == title
}

test "a match that begins with a backslash gets two pairs, and a single group none" {
  (title, expected) = each(
    (`\v Cech`, `{{\v Cech}}`),
    (`\v{C}ech`, `{{\v{C}ech}}`),
    (`{\v C}ech`, `{{\v C}ech}`),
    (`{\v C}{ech}`, `{{\v C}{ech}}`),
    (`{\v Cech}`, `{\v Cech}`),
    (`{{\v C}ech}`, `{{\v C}ech}`),
  )

  expect braced(title, [`\v{C}ech`]) == expected
}

test "the match that begins first wins, and then the longest" {
  (title, expected) = each(
    ("New York Times Square", `{New York} {Times} Square`),
    ("New Yorker Times", `{New} Yorker {Times}`),
    (`{New York} Times Square`, `{New York} {Times} Square`),
    ("Old York Times Square", `Old {York Times Square}`),
  )

  names = ["New", "New York", "York Times Square", "Times"]
  expect braced(title, names) == expected
  expect braced(title, names.reversed() + names) == expected
}
