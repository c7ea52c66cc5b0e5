// Verbs, so that "lived in tents", "were living in tents" and "did not live in tents" are known to
// be about the same thing.
import ./vocabulary { is_be, is_have }

pub data Verb { base: Text, past: Text }

const regular: List<Text> = [
  "arrive", "attend", "cross", "die", "live", "need", "own", "receive", "remain", "report",
  "require", "return", "share", "shelter", "show", "stay", "suffer", "test", "use", "want", "work",
]

const irregular: List<(Text, Text)> = [
  ("come", "came"), ("fall", "fell"), ("drink", "drank"), ("eat", "ate"), ("flee", "fled"),
  ("get", "got"), ("go", "went"), ("leave", "left"), ("lose", "lost"), ("rely", "relied"),
  ("sleep", "slept"), ("speak", "spoke"), ("become", "became"), ("bring", "brought"),
  ("buy", "bought"), ("feel", "felt"), ("seek", "sought"), ("sell", "sold"), ("take", "took"),
]

const verbs =
  regular.map(base => regular_verb(base)) + irregular.map(((base, past)) => Verb { base, past })

pub fn regular_verb(base: Str) -> Verb { Verb { base, past: "{stem(base)}ed" } }

pub fn stem(base: Str) -> Str { base.strip_suffix("e") else base }

pub fn known_verb(word: Str) -> Verb? {
  bare = word.strip_suffix("ing") else word.strip_suffix("s") else word
  verbs.first_where(verb => verb.past == word or stem(verb.base) == stem(bare))
}

pub fn is_lack(word: Str) -> Bool { word is "lacked" | "lack" | "lacks" | "lacking" }

pub fn is_do(word: Str) -> Bool { word is "did" | "do" | "does" }

// Whether the word is surely a verb wherever it stands. "Needs" and "shelter" may be nouns.
pub fn is_sure_verb(word: Str) -> Bool {
  is_be(word)
    or is_have(word)
    or is_do(word)
    or is_lack(word)
    or known_verb(word)?.past == word
    or word is "live" | "sleep" | "need" | "require" | "receive" | "attend" | "can" | "could"
}

pub fn is_verb(word: Str) -> Bool {
  is_sure_verb(word) or (known_verb(word) is not none and not word.ends_with("ing"))
}

// A word that isn't known is taken for a past tense or a participle by its ending.
pub fn looks_past(word: Str) -> Bool { word.ends_with("ed") }

pub fn looks_like_verb(word: Str) -> Bool { is_verb(word) or looks_past(word) }
