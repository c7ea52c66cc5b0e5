// Finds the sites that a sentence of the summary names. A name says where a count is, and not who
// is in it, so one word that adds nothing to a group is put in its place.
import unicode
import ../phrases/leads { is_counting_verb }
import ../phrases/settings { at_named_site, is_whole_site }
import ../phrases/subjects { read_noun_phrase }
import ../words/numbers { Found, read_number }
import ../words/pieces { fold }
import ../words/tokens { Span, Token, sentences }
import ../words/vocabulary { is_have, noun }
import ./dates { bracketed_date_size }
import ./headings { Passage }

data Name { heading: Text, words: List<Text>, is_dated: Bool }

// The longest are first, so that "North camp" isn't taken for "North".
pub type SiteNames { names: List<Name> }

// `openings` are the passages whose headings name the sites.
pub fn SiteNames.new(openings: [Passage] = []) -> SiteNames {
  names = openings.map(it => Name {
    heading: it.name,
    words: words_of(it.name),
    is_dated: it.date is not none,
  })

  SiteNames { names: names.filter(it => not it.words.is_empty()).sorted_by(it => -it.words.size) }
}

fn words_of(heading: Str) -> List<Text> {
  var words = keys_of(tokens_of(heading))
  while words.last() is some(":" | ".") { _ = words.pop() }

  words
}

fn tokens_of(words: Str) -> List<Token> {
  sentences(words, Span { start: 0, end: words.size }).flat_map(it => it)
}

fn keys_of(tokens: [Token]) -> List<Text> { tokens.map(it => unicode.name_key(it.word)) }

// The sites that are named by the last passage's heading, or by one that it's under. Only headings
// that are deeper than `depth` count.
pub fn SiteNames.over(self, passages: [Passage], depth: Int) -> List<Text> {
  var named = List<Text>(), inner = Int.max_value()
  for passage in reverse passages {
    if passage.depth <= depth { break }
    if passage.depth >= inner { continue }
    inner = passage.depth
    var tokens = tokens_of(passage.name)
    named.extend(@take_from(edit tokens))
  }

  named
}

// Takes the date out of each "South (4 Mar)", so that it's read just as "South" is. The name's last
// word then spans the date, which a question's wording has to keep.
pub fn SiteNames.drop_dates(self, edit tokens: List<Token>) {
  if not @names.any(it => it.is_dated) { return }
  var words = keys_of(tokens), at = 0
  while at < tokens.size {
    name = @names.first_where(it => it.opens(words[at..])) else {
      at += 1
      continue
    }

    at += name.words.size
    if not name.is_dated { continue }
    end = at + (words[at..].find_where(it => not is_idle(it)) else 0)
    var until = end + (bracketed_date_size(tokens[end..]) else continue)
    if words[until..] is ["'", "s", ..] {
      tokens[end - 1].word += "'s"
      tokens[end - 1].written += "'s"
      until += 2
    }

    tokens[end - 1].span.end = tokens[until - 1].span.end
    tokens.remove_range(end, until)
    words.remove_range(end, until)
  }
}

// Returns the headings of the sites that the tokens name.
pub fn SiteNames.take_from(self, edit tokens: List<Token>) -> List<Text> {
  if @names.is_empty() { return [] }
  words = keys_of(tokens)
  var named = List<Text>(), kept = List<Token>(), at = 0
  while at < tokens.size {
    list = @list_in(words[at..]) else {
      kept.push(tokens[at])
      at += 1
      continue
    }

    named.extend(list.value)
    (name, rest) = (tokens[at..at + list.size], tokens[at + list.size..])
    at += list.size
    if not means_the_site(kept, name, rest) {
      kept.extend(name)
    } else if name[name.size - 1].word.ends_with("'s") and describes_next(rest) {
      kept.push(Token { word: "the", written: "the", span: name[0].span })
    } else {
      at += rest.find_where(it => not is_idle(it.word)) else rest.size
      mark_site(edit kept, Span { start: name[0].span.start, end: tokens[at - 1].span.end })
    }
  }

  tokens = kept
  named
}

// A site such as "Camp" that the words name. A question's reader would pass over that name, since
// "in the camp" usually means everyone.
pub fn SiteNames.overlooked_in(self, wording: Str) -> Text? {
  var tokens = tokens_of(wording)
  @take_from(edit tokens)
    .first_where(name => words_of(name).all(it => it == "the" or is_whole_site(it)))
}

// Reads the names that open the words, as in "North, South and in East".
fn SiteNames.list_in(self, words: [Text]) -> Found<List<Text>>? {
  name = try @names.first_where(it => it.opens(words))
  size = name.words.size
  gap = words[size..].find_where(it => not is_link(it) and not is_idle(it)) else 0
  if gap > 0 and @list_in(words[size + gap..]) is some(others) {
    // "Unlike North, South has" is no list.
    end = size + gap + others.size
    if words[size..end].any(it => is_joint(it)) {
      return Found { value: [name.heading] + others.value, size: end }
    }
  }

  Found { value: [name.heading], size }
}

fn Name.opens(self, words: [Text]) -> Bool {
  last = @words.size - 1
  last < words.size
    and words[..last] == @words[..last]
    and (words[last] == @words[last] or words[last].strip_suffix("'s") == @words[last])
}

fn is_joint(word: Str) -> Bool { word is "and" | "or" | "/" | "&" }

fn is_link(word: Str) -> Bool { is_joint(word) or word is "," | "in" | "at" | "the" }

// These add nothing after a name, as in "the South camp" and "in South alone".
fn is_idle(word: Str) -> Bool {
  is_whole_site(word.strip_suffix("s") else word) or word is "alone" | "together" | "combined"
}

fn is_locative(word: Str) -> Bool {
  word is "in" | "at" | "across" | "inside" | "within" | "from" | "of" | "for"
}

// As the possessive does in "South's 300 people" and "South's injured children".
fn describes_next(rest: [Token]) -> Bool {
  pieces = fold(rest)
  pieces is [next, ..]
    and (next.is_amount() or next.word == "population" or read_noun_phrase(pieces) is not none)
}

// A heading such as "Water", "Children" or "A" is an ordinary word too, which a count may need. And
// "South Sudan" is another place.
fn means_the_site(before: [Token], name: [Token], rest: [Token]) -> Bool {
  (previous, next) = (before.last()?.word else "", rest.first()?.word else "")
  is_continued =
    rest is [it, ..] and is_title_case(it.written) and not is_idle(next) and noun(next) is none
  if noun(name[name.size - 1].word) is not none or is_continued { return false }

  // A line in lower case is read with the one above, so a label may follow a noun.
  opens_clause = previous is "" | "," | ";" | "(" | "and" | "but" | "while"
  is_subject = (next == ":" and (opens_clause or noun(previous) is not none))
    or (opens_clause and (is_have(next) or is_counting_verb(next)))
  if name is [only] and (only.word == "a" or read_number([only.word]) is not none) {
    return is_subject or (is_locative(previous) and only.written == "A")
  }

  is_subject
    or is_locative(before.last_where(it => it.word is not "the" | "both")?.word else "")
    or name[0].written != unicode.lower(name[0].written)
    or name[name.size - 1].word.ends_with("'s")
}

fn is_title_case(word: Str) -> Bool {
  word.size > 1 and word[0] is 'A'..='Z' and word[1] is 'a'..='z'
}

// Puts the one word for a name at `span`, and for the "in the" that the tokens end with.
fn mark_site(edit tokens: List<Token>, take span: Span) {
  start = tokens.find_last_where(it => it.word is not "the" | "both").map(at => {
    if is_locative(tokens[at].word) { at } else { at + 1 }
  }) else 0

  span.start = tokens.get(start)?.span.start else span.start
  tokens.truncate(start)

  // Without its place, "are staying" would be a group of its own.
  if edit tokens.last() is some(verb)
      and verb.word is "stay" | "stayed" | "staying" | "sheltering" {
    verb.word = "living"
  }

  tokens.push(Token { word: at_named_site, written: "there", span })
}
