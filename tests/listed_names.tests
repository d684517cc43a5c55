// The list of names, as a caller of `extract` sees it.

import /bibreader { extract }
import /src/capitals { Style }
import ./helpers { fields_of, messages_of, title_of }

// None of the names may be refused.
fn styled(title: Str, names: [Str], style: Style = :sentence_case) -> Text {
  list = names.map(name => copy name.bytes)
  expect extract("", [], style, list).refused_names == []
  title_of(title, style, list)
}

test "listed names are braced in every style" {
  (style, expected) = each(
    (Style.sentence_case, `{Ricci} flow, {Hecke}'s {PDEs} and {SL}$_2$ on non-{Ricci} spaces`),
    (Style.as_written, `{Ricci} Flow, {Hecke}'s {PDEs} and {SL}$_2$ on Non-{Ricci} Spaces`),
    (Style.title_case, `{Ricci} Flow, {Hecke}'s {PDEs} and {SL}$_2$ on Non-{Ricci} Spaces`),
  )

  title = `Ricci Flow, Hecke's PDEs and SL$_2$ on Non-Ricci Spaces`
  expect styled(title, ["Ricci", "Hecke", "PDEs", "SL"], style) == expected
}

test "a name only matches whole, and in its own case" {
  title = "On Riemannian Maps That lie in LIE Groups, Riemann2 and (Riemann)"
  expect styled(title, ["Riemann", "Lie"])
    == `On riemannian maps that lie in lie groups, riemann2 and ({Riemann})`
}

test "an accent matches however it's braced" {
  title = `On K{\"a}hler, K\"{a}hler, Kähler, Erd\H os, \v Cech and {\v C}ech`
  expect styled(title, [`K\"ahler`, `Erd\H{o}s`, `\v{C}ech`])
    == `On {K{\"a}hler}, {K\"{a}hler}, kähler, {Erd\H os}, {{\v Cech}} and {{\v C}ech}`
}

test "a small initial is kept, and the order of the list doesn't settle an overlap" {
  names = ["Rham Witt", "tmf", "d'Alembert", "de Rham", "New", "New York"]
  title = "tmf and d'Alembert on de~Rham Witt forms in New York"
  expect styled(title, each(names, names.reversed()), :title_case)
    == `{tmf} and {d'Alembert} on {de~Rham} Witt Forms in {New York}`
}

test "groups, commands and formulas are left alone" {
  names = ["Banach", "Fermat", "GL", "Etale", "Poincar"]
  expect styled("Banach Spaces for $5", names) == "Banach Spaces for $5"

  title = `On {Banach}, {F}ermat, {Big Banach Spaces}, \emph{Banach}, $GL$, `
    + `\'Etale Maps, Poincar\'e and GL\(_n\)`
  expect styled(title, names)
    == `On {Banach}, {{F}ermat}, {Big Banach Spaces}, \emph{Banach}, $GL$, `
      + `\'etale maps, poincar\'e and {GL}\(_n\)`
}

test "only a title is braced, whether it's the entry's own or inherited" {
  text = [
    `@book{v, title = {Hodge Theory}, editor = {W. Hodge}}`,
    `@incollection{c, title = {On Hodge Cycles}, crossref = {v}}`,
    `@book{r, crossref = {v}}`,
  ].join("\n")

  result = extract(text, ["c", "r", "x"], :sentence_case, ["Hodge"])
  expect result.records.map(fields_of) == [
    [`title=On {Hodge} cycles`, "editor=W. Hodge", "booktitle=Hodge Theory"],
    [`title={Hodge} theory`, "editor=W. Hodge"],
  ]

  expect messages_of(result) == ["x is missing"]
  expect extract(result.bibliography, ["c", "r"], :as_written).records == result.records
  expect extract(result.bibliography, ["c", "r"], :as_written, ["Hodge"]).records == result.records
}

test "refused names are listed once, and the others still apply" {
  latin_1 = concat(["G", [0xf6], "del"])
  names: List<List<u8>> = ["$L$", " New   York ", "42", latin_1, "$L$"]
  result = extract(`@misc{k, title = {Walks in New York}}`, ["k"], :sentence_case, names)
  expect result.records[0].fields["title"] == `Walks in {New York}`
  expect result.refused_names == ["$L$", "42", latin_1]
  expect extract("", [], :as_written, names).refused_names == result.refused_names
}

test "the limits are as README.md gives them" {
  (name, title, expected) = each(
    ("PDE", "A PDE and PDEs", `A {PDE} and pdes`),
    ("Lie", "Where the Zeros Lie", `Where the zeros {Lie}`),
    ("Petersburg", `St.\ Petersburg, St.~Petersburg`, `St.\ Petersburg, st.~{Petersburg}`),
    (`Gau\ss`, `On Gau\ss sums, Gau\ss{} sums`, `On gau\ss sums, {Gau\ss{}} sums`),
    ("Painlevé I", "Painlevé I,II, Painlevé I, II", `{Painlevé I},ii, {Painlevé I}, II`),
    ("Lie", `\verb|Lie| {\verb|Lie|}`, `\verb|{Lie}| {\verb|Lie|}`),
  )

  expect styled(title, [name]) == expected
}
