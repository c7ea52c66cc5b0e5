// Reads one section's text, once. Each sentence is a question, or else goes to the narrative.
import ../doubts/doubts { Skipped }
import ../mentions/head_counts { head_counts_in }
import ../narrative/lines { layout_of }
import ../narrative/narrative { Narrative }
import ../questions/questions { Question, read_question, read_summary_question }
import ../rereading/hindsight { Hindsight }
import ../words/pieces { fold }
import ../words/tokens { Span, Token, sentences, tokenize }
import ./all_sites { without_all_sites }
import ./brackets { take_percentages }
import ./headings { Passage }
import ./sections { Role, Section, StatedSize }
import ./site_names { SiteNames }
import ./sizes { find_size }

// `opening` is the passage whose heading names the section. Only the summary has `site_names`.
pub data Source {
  text: Str,
  role: Role,
  passages: [Passage],
  opening: read Passage,
  site_names: SiteNames = SiteNames(),
}

pub fn Source.read(self, known: Hindsight) -> Section {
  var narrative = Narrative(known)
  var section = Section {
    role: @role,
    name: @opening.name,
    date: @opening.date?.written,
    heading: @opening.heading,
    span: span_from(@opening, @passages),
    passages: @passages,
    groups: known.groups,
  }

  for at, passage in @passages {
    if passage.heading_before_date() is some(span) {
      section.skipped.extend(passed_over(tokenize(@text, span)))
    }

    narrative.end_lists()
    headed = @site_names.over(@passages[..=at], @opening.depth)
    for sentence in take sentences(@text, passage.body()) {
      @read_sentence(sentence, headed, edit narrative, edit section)
    }
  }

  section.statements = narrative.statements
  section.skipped = narrative.skipped + section.skipped
  section.presumptions = narrative.presumptions.made
  if @role != :summary and known.place_of_site(section.statements) is some(place) {
    section.set_place(place)
  }

  section
}

// `headed` are the sites that the headings over it name.
fn Source.read_sentence(
  self,
  take sentence: List<Token>,
  headed: [Text],
  edit narrative: Narrative,
  edit section: Section,
) {
  @site_names.drop_dates(edit sentence)
  section.percentages.extend(take_percentages(edit sentence))
  if @question_in(sentence, narrative) is some(question) {
    section.questions.push(question)
    narrative.interrupt()
  } else if sentence[0].word == "how" or sentence.last()?.word == "?" {
    section.skipped.extend(passed_over(sentence))
    narrative.interrupt()
  } else {
    @read_prose(sentence, headed, edit narrative, edit section)
  }
}

fn Source.question_in(self, sentence: [Token], narrative: Narrative) -> Question? {
  if @role == :summary {
    // It's taken at its word, so that no count in the summary can change its answer.
    asked = try read_summary_question(@text, sentence)
    return Question { ..asked, overlooked_site: @site_names.overlooked_in(asked.wording) }
  }

  question = try read_question(@text, sentence)
  Question { ..question, description: question.description.map(it => narrative.in_context(it)) }
}

// The sites' names, any conclusion and any household size come out before the counts are read.
fn Source.read_prose(
  self,
  sentence: [Token],
  headed: [Text],
  edit narrative: Narrative,
  edit section: Section,
) {
  var tokens = sentence.filter(token => token.word is not "." | "!")
  sites = @site_names.take_from(edit tokens) + headed
  written_size = tokens.size
  if @role == :summary { tokens = without_all_sites(tokens) }
  says_all_sites = tokens.size < written_size
  if conclusion_in(tokens) is some(at) {
    numbers = fold(tokens[at..]).filter(piece => piece.is_amount())
    section.skipped.extend(numbers.map(it => Skipped { span: it.span, doubt: :unchecked }))
    tokens.truncate(at)
  }

  while take_size(edit tokens) is some(size) { section.sizes.push(size) }
  narrative.read(fold(tokens), layout_of(@text, sentence), sites, says_all_sites)
}

fn span_from(opening: Passage, passages: [Passage]) -> Span {
  var span = opening.span
  for passage in passages {
    if passage.span.start == span.end and passage.depth > opening.depth {
      span.end = passage.span.end
    }
  }

  span
}

// The head counts in a heading, or in a question that the page doesn't answer.
fn passed_over(tokens: [Token]) -> List<Skipped> {
  head_counts_in(fold(tokens)).map(span => Skipped { span, doubt: :not_a_head_count })
}

// Where an "it follows that" starts. It's no evidence, even if it can't be checked as an answer.
fn conclusion_in(tokens: [Token]) -> Int? {
  words = tokens.map(token => token.word)
  for at in 0..words.size {
    if words[at..] is ["it", "follows", "that", ..] { return at }
  }

  none
}

// Takes a household size out of the sentence, so that its number isn't read as a count.
fn take_size(edit tokens: List<Token>) -> StatedSize? {
  phrase = try find_size(tokens.map(token => token.word))
  span = Span { start: tokens[phrase.from].span.start, end: tokens[phrase.until - 1].span.end }
  tokens.remove_range(phrase.from, phrase.until)
  StatedSize { span, size: phrase.size }
}
