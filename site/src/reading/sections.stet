// Reads a whole report. A line that starts with # begins another site, with a population of its
// own.
import ../counting/units { HouseholdSize }
import ./head_counts { head_counts_in }
import ./lines { layout_of }
import ./brackets { Percentage, take_percentages }
import ./pieces { fold }
import ./questions { Question, read_question }
import ./settings { Place }
import ./sizes { find_size }
import ./statements { Narrative, Skipped, Statement }
import ./surveys { totals_in }
import ./tokens { Span, Token, sentences, tokenize }
import ./total_groups { TotalGroup, next_total_group }
import ./whole_site { adds_to, site_of }

pub data StatedSize { span: Span, size: HouseholdSize? }

// What the report says of one site.
pub data Section {
  heading: Span?,
  name: Text,
  span: Span,
  statements: List<Statement>,
  skipped: List<Skipped>,
  sizes: List<StatedSize>,
  percentages: List<Percentage>,
  questions: List<Question>,
}

// There's always at least one section.
pub fn read_sections(text: Str) -> List<Section> {
  var sections = List<Section>(), start = 0
  var heading: Span? = none
  for line in text.split('\n') {
    if line.starts_with("#") {
      sections.push(read_section(text, heading, start))
      heading = Span { start, end: start + line.size }
    }

    start += line.size + 1
  }

  sections.push(read_section(text, heading, text.size))
  if sections.size > 1 and sections[0].is_empty() { sections[1..] } else { sections }
}

fn Section.is_empty(self) -> Bool {
  @statements.is_empty() and @skipped.is_empty() and @sizes.is_empty() and @questions.is_empty()
}

// What a count means can depend on those after it, so a site may be read several times.
fn read_section(text: Str, heading: Span?, end: Int) -> Section {
  var section = read_given(text, heading, end, Narrative())
  var site = section.forget_site()

  // The households of "3,400 IDPs in 600 displaced households" are read once the IDPs are everyone.
  var groups = List<TotalGroup>()
  while next_total_group(section.statements, groups) is some(found) {
    groups.push(found)
    section = read_given(text, heading, end, Narrative(groups: groups))
    site = section.forget_site()
  }

  // Those surveyed are a part if there's another total.
  if section.statements.any(it => it.survey is not none) {
    section = read_given(text, heading, end, Narrative(totals_in(section.statements), groups))
    if site is some(place) { section.forget_place(place) }
  }

  section
}

fn read_given(text: Str, heading: Span?, end: Int, take narrative: Narrative) -> Section {
  var sizes = List<StatedSize>(), questions = List<Question>(), percentages = List<Percentage>()
  var unread = heading.map(it => passed_over(tokenize(text, it))) else []
  var all = sentences(text, Span { start: heading?.end else 0, end })
  for edit sentence in all {
    percentages.extend(take_percentages(edit sentence))
    if read_question(text, sentence) is some(question) {
      description = question.description.map(it => narrative.in_context(it))
      questions.push(Question { ..question, description })
    } else if sentence[0].word != "how" and sentence.last()?.word != "?" {
      var tokens = sentence.filter(token => token.word is not "." | "!")
      if conclusion_in(tokens) is some(at) {
        numbers = fold(tokens[at..]).filter(piece => piece.is_amount())
        unread.extend(numbers.map(it => Skipped { span: it.span, doubt: :unchecked }))
        tokens.truncate(at)
      }

      while take_size(edit tokens) is some(size) { sizes.push(size) }
      narrative.read(fold(tokens), layout: layout_of(text, sentence))
    } else {
      unread.extend(passed_over(sentence))
    }
  }

  Section {
    heading,
    name: (heading?.of(text) else "").replace("#", "").trim(),
    span: Span { start: heading?.start else 0, end },
    statements: narrative.statements,
    skipped: narrative.skipped + unread,
    sizes,
    percentages,
    questions,
  }
}

// The head counts in a heading, or in a question that the page doesn't answer.
fn passed_over(tokens: [Token]) -> List<Skipped> {
  head_counts_in(fold(tokens)).map(span => Skipped { span, doubt: :not_a_head_count })
}

// Where an "it follows that" starts. It's no evidence, even if it can't be checked as an answer.
fn conclusion_in(tokens: [Token]) -> Int? {
  words = tokens.map(token => token.word)
  for at in 0..words.size {
    if words[at..] is ["it", "follows", "that", ..] { return at }
  }

  none
}

// Takes a household size out of the sentence, so that its number isn't read as a count.
fn take_size(edit tokens: List<Token>) -> StatedSize? {
  phrase = try find_size(tokens.map(token => token.word))
  span = Span { start: tokens[phrase.from].span.start, end: tokens[phrase.until - 1].span.end }
  tokens.remove_range(phrase.from, phrase.until)
  StatedSize { span, size: phrase.size }
}

// Returns the place that was taken for the whole site, if any.
fn Section.forget_site(edit self) -> Place? {
  site = try site_of(@statements)
  @forget_place(site)
  site
}

// Saying that someone is at the site adds nothing, so those words are dropped.
fn Section.forget_place(edit self, site: Place) {
  for edit statement in @statements {
    statement.features.retain(feature => adds_to(feature, site))
    statement.whole.retain(feature => adds_to(feature, site))
    for edit list in statement.lists { list.retain(feature => adds_to(feature, site)) }
  }

  for edit question in @questions {
    if edit question.description is some(description) {
      description.subject.retain(feature => adds_to(feature, site))
      description.predicate.retain(feature => adds_to(feature, site))
    }
  }
}
