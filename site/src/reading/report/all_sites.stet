// Words that add nothing in the summary, where every count and question is about all of the sites.
import ../words/numbers { read_number }
import ../words/tokens { Token }

// Drops each "in all sites", "across both sites" or "in total", and the marks that set it off.
// With `only_opening`, those in a question's own wording are kept.
pub fn without_all_sites(tokens: [Token], only_opening: Bool = false) -> List<Token> {
  words = tokens.map(token => token.word)
  var kept = List<Token>(), at = 0
  while at < tokens.size {
    is_opening = kept.all(it => it.word is "so" | "and" | "then" | "," | "it" | "follows" | "that")
    size = if is_opening or not only_opening { phrase_size(words[at..]) } else { 0 }
    if size == 0 {
      kept.push(tokens[at])
      at += 1
      continue
    }

    at += size
    match (kept.last()?.word else "", words.get(at) else "") {
      ("" | ";", "," | ":") => at += 1
      (",", ",") | ("(", ")") => {
        _ = kept.pop()
        at += 1
      }
      (",", "" | "." | "?" | "!" | ";" | ":") => _ = kept.pop()
      else => {}
    }
  }

  kept
}

// How many of the words are such a phrase, or else 0.
fn phrase_size(words: [Text]) -> Int {
  if words is ["in", "total", ..] { return 2 }
  if words is not ["in" | "across" | "at", "all" | "both" | "the", ..] { return 0 }
  var size = 2
  while size < words.size and words[size] != "sites" {
    size += if words[size] is "of" | "the" {
      1
    } else {
      (read_number(words[size..]) else return 0).size
    }
  }

  if size < words.size { size + 1 } else { 0 }
}
