// "40% were ill" and "Of this total" are about everyone only if the last sentence with a head count
// gave the total. That can depend on later counts, so it's presumed at first, and checked once
// they've all been read.
import ../mentions/head_counts { is_head_count }
import ../mentions/mentions { Mention, opening_place }
import ../phrases/settings { at_named_site, is_whole_site }
import ../statements { Statement }
import ../words/pieces { Piece }
import ../words/tokens { Span }
import ../words/verbs { is_sure_verb }
import ./back_references { BackReference, back_references_in }
import ./doubts { Stretch }

// The words at `span` were taken to be about everyone. `counts` is where the total would be.
pub data Presumption { span: Span, counts: Span? }

pub fn Presumption.is_borne_out(self, statements: [Statement]) -> Bool {
  @counts is some(counts) and statements.any(it => it.is_total() and it.span.overlaps(counts))
}

// `last` is the last sentence with a head count, and the lines under its colon.
pub type Presumptions {
  pub readonly made: List<Presumption> = [],
  last: Counted? = none,
  trusted: List<Span>?,
}

// `trusted` are those that an earlier reading bore out. On a first reading, any is trusted.
pub fn Presumptions.new(trusted: List<Span>?) -> Presumptions { Presumptions { trusted } }

// The stretches of the next sentence that don't say who they're about, and can't be presumed to be
// about everyone. `has_whole` says that a share which opens it needn't say of whom.
pub fn Presumptions.unclear_in(
  edit self,
  sentence: [Piece],
  mentions: [Mention],
  has_whole: Bool,
) -> List<Stretch> {
  var stretches = List<Stretch>()
  counted = copy @last
  for BackReference { at, span, says_total } in back_references_in(sentence) {
    if says_total and @presume(span, counted_in(sentence[..at], mentions) else counted) { continue }
    stretches.push(Stretch { span, doubt: :unclear_reference })
  }

  if not has_whole
      and counted is some(last)
      and loose_share(sentence, mentions, last) is some(span)
      and not @presume(span, last) {
    stretches.push(Stretch { span, doubt: :loose_share })
  }

  stretches
}

// Takes the words at `span` to come after the total, unless an earlier reading showed otherwise.
fn Presumptions.presume(edit self, span: Span, last: Counted?) -> Bool {
  @made.push(Presumption { span, counts: last?.span })
  @trusted?.has(span) else true
}

// Moves on past a sentence. One that `is_part` of the line above goes with that line.
pub fn Presumptions.pass(edit self, sentence: [Piece], mentions: [Mention], is_part: Bool) {
  counted = counted_in(sentence, mentions) else return
  @last = if is_part and @last is some(whole) { whole.joined(counted) } else { counted }
}

// Where a sentence has head counts. One that wasn't read is taken to have a noun, since it may be
// of any group.
data Counted { span: Span, has_noun: Bool }

fn Counted.joined(self, later: Counted) -> Counted {
  Counted { span: Span { ..@span, end: later.span.end }, has_noun: @has_noun or later.has_noun }
}

// A share, an "all" and a "none" are no head counts.
fn counted_in(pieces: [Piece], mentions: [Mention]) -> Counted? {
  var found: Counted? = none
  for at, Piece { word, span, meaning, .. } in pieces {
    :amount(amount) = meaning else continue
    if amount.quantity is not :count(_) or word is "none" | "nobody" | "no-one" { continue }
    mention: read Mention? = mentions.first_where(it => it.number == span)
    has_noun = match mention?.sense {
      some(:count(_, it) | :frame(_, it)) => it.has_subject or mention?.doubt is not none
      _ if is_head_count(pieces, at) => true
      else => continue
    }

    counted = Counted { span, has_noun }
    found = found?.joined(counted) else counted
  }

  found
}

// The share, "all" or "none" that opens the sentence without saying of whom, with the counts that
// lean on it. `last` is the last sentence with a head count.
fn loose_share(sentence: [Piece], mentions: [Mention], last: Counted) -> Span? {
  first = try mentions.first()
  :count(amount, description) = first.sense else return none
  at = try sentence.find_where(it => it.span == first.number)

  // "230 were children. 20% had no shelter" has just the one subject.
  is_loose = match amount.quantity {
    :share(_) => last.has_noun
    else => sentence[at].word is "all" | "none"
  }

  if not is_loose
      or description.has_subject
      or description.pointer is not none
      or first.starts_before_number()
      or first.doubt is not none
      or says_of_whom(sentence, at) {
    return none
  }

  end = mentions.first_where(it => names_its_subject(it))?.span.start
  Span { start: first.span.start, end: end else sentence[sentence.size - 1].span.end }
}

// As "In the school, 40%", "Overall, 40%" and "40% in the camp" do. The share is at `share`.
fn says_of_whom(sentence: [Piece], share: Int) -> Bool {
  rest = sentence[share + 1..]
  subject = sentence[..share] + rest[..rest.find_where(it => is_sure_verb(it.word)) else rest.size]
  not opening_place(sentence).is_empty()
    or sentence.any(it => it.word is "overall" | "altogether" or it.word == at_named_site)
    or subject.any(it => is_whole_site(it.word) or it.word is "all" | "total" | "population")
}

fn names_its_subject(mention: Mention) -> Bool {
  if mention.is_aside or mention.joint == :breakdown or mention.pointer() is not none {
    return false
  }

  match mention.sense {
    :count(_, it) => it.has_subject and (mention.form != :bare or mention.starts_before_number())
    :frame(_, _) => true
    :other => false
  }
}
