// Follows the TeX commands in a title or a listed name.

import unicode
import ./protection_rules { follows_accent_sign, follows_name, is_escaped, is_in_name }

// How far into a TeX command a title has got.
pub type Command = outside | backslash | in_name | after_name | after_accent_sign

pub spec fn Command.describes(self, text: [Char], at: Int) -> Bool {
  (self == :backslash) == is_escaped(text, at)
    and (self == :in_name) == is_in_name(text, at - 1)
    and (self is :in_name | :after_name) == follows_name(text, at)
    and (self == :after_accent_sign) == follows_accent_sign(text, at)
}

// Returns how far into a command the text is before each character, and at its end.
pub fn find_commands(text: [Char]) -> List<Command> {
  claim result.size == text.size + 1
  claim every at, command in result { command.describes(text, at) }

  var commands: List<Command> = [:outside]
  for at, c in text { commands.push(commands[at].after(c)) }
  commands
}

// A letter after the name may be the command's argument, as in \Bbb R or Erd\H os.
pub fn Command.includes(self, c: Char) -> Bool {
  match self {
    :outside => false
    :backslash => c != ' '
    :in_name | :after_name => c == ' ' or unicode.is_letter(c)
    :after_accent_sign => c == ' '
  }
}

pub fn Command.after(self, c: Char) -> Command {
  match (self, c) {
    (:backslash | :in_name, 'a'..='z' | 'A'..='Z') => :in_name
    (:backslash, '\'' | '`' | '^' | '"' | '~' | '=' | '.') => :after_accent_sign
    (:backslash, _) => :outside
    (_, '\\') => :backslash
    (:in_name | :after_name, ' ') => :after_name
    else => :outside
  }
}
