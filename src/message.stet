// A message whose meaning is being worked out: its tokens, and a cue for saying each of them.
import ./tokens { Token }

pub type Role =
  | open  // No rule has settled it, so it's said as it was typed.
  | silent
  | pause
  | letters
  | words(Text)  // These are said in its place.

pub data Cue { role: Role = :open }

pub type Message { pub readonly tokens: List<Token>, keys: List<Text>, pub cues: List<Cue> }

pub fn Message.new(take tokens: List<Token>) -> Message {
  keys = tokens.map(token => token.key())
  cues = List.filled(tokens.size, Cue {})
  Message { tokens, keys, cues }
}

// These take any position, since the rules look to both sides of a token. Nothing is off the ends.

pub fn Message.key(self, at: Int) -> Str { @keys.get(at) else "" }

pub fn Message.is_number(self, at: Int) -> Bool { @tokens.get(at)?.content is :number(_) }

pub fn Message.is_joined(self, at: Int) -> Bool { @tokens.get(at)?.is_joined == true }

pub fn Message.is_open(self, at: Int) -> Bool { @cues.get(at)?.role is :open }
