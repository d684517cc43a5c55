// Characters that pasted text has, listed apart from the code so that the two can't share a slip.

pub const odd_spaces: List<Text> = [
  "\u{a0}",
  "\u{1680}",
  "\u{2000}",
  "\u{2001}",
  "\u{2002}",
  "\u{2003}",
  "\u{2004}",
  "\u{2005}",
  "\u{2006}",
  "\u{2007}",
  "\u{2008}",
  "\u{2009}",
  "\u{200a}",
  "\u{202f}",
  "\u{205f}",
  "\u{3000}",
]

pub const hyphens: List<Text> = [
  "-",
  "\u{2010}",
  "\u{2011}",
  "\u{2012}",
  "\u{2013}",
  "\u{2014}",
  "\u{2015}",
  "\u{2212}",
]
