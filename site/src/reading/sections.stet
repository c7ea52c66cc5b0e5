// Reads a whole report. A line that starts with # begins another site, with a population of its
// own, unless there's a summary and the heading isn't as deep as that one's.
import ../counting/units { HouseholdSize, Unit }
import ./all_sites { without_all_sites }
import ./brackets { Percentage, take_percentages }
import ./doubts { Skipped }
import ./features { Feature }
import ./head_counts { head_counts_in }
import ./headings { Passage, divide, passages_of, skipped_headings, summary_openings }
import ./lines { layout_of }
import ./narrative { Narrative }
import ./pieces { Piece, fold }
import ./presumptions { Presumption }
import ./questions { Question, read_question, read_summary_question }
import ./settings { Place }
import ./site_names { SiteNames }
import ./sizes { find_size }
import ./statements { Statement }
import ./surveys { totals_in }
import ./tokens { Span, Token, sentences, tokenize }
import ./total_groups { TotalGroup, next_total_group }
import ./vocabulary { is_mark }
import ./whole_site { adds_to, at_site, site_of }

pub data StatedSize { span: Span, size: HouseholdSize? }

// Beside a summary, a section is skipped if no count was read in it, or if its heading says so.
pub type Role = site | skipped | summary

// What the report says of one site, or of them all. `span` reaches from its heading through the
// deeper ones that follow, and the summary may have `passages` elsewhere too.
pub data Section {
  role: Role,
  name: Text,
  date: Text?,  // As it's written in the heading.
  heading: Span?,
  span: Span,
  passages: List<Passage>,
  statements: List<Statement>,
  skipped: List<Skipped>,
  sizes: List<StatedSize>,
  percentages: List<Percentage>,
  questions: List<Question>,
  presumptions: List<Presumption> = [],
  place: Place? = none,           // The place that's the whole site, if one was named.
  groups: List<TotalGroup> = [],  // The groups that everyone at the site is in.
}

pub fn Section.title(self) -> Text {
  if @name.is_empty() { "Untitled" } else { @name }
}

// The summary, without the counts that may be about just one site.
pub fn Section.about_all_sites(self) -> Section {
  Section { ..self, statements: @statements.filter(it => it.sites.is_empty()) }
}

// What features that were read in another section come to in this one. "Were IDPs" says nothing at
// a site that opens with "The camp hosts 3,400 IDPs".
pub fn Section.in_own_terms(self, features: [Feature], unit: Unit) -> List<Feature> {
  var own = features.map(it => if @place is some(site) { at_site(it, site) } else { it })
  for total in @groups { own = own.map(it => total.restate(it, unit)) }

  own
}

// There's always at least one section. They're in the order of their headings.
pub fn read_sections(text: Str) -> List<Section> {
  passages = passages_of(text)

  // Of several summary headings, the shallowest that has a site beside it sets the depth.
  for opening in summary_openings(passages) {
    if read_with_summary(text, passages, opening) is some(sections) { return sections }
  }

  sections = passages.map(passage => read_site(text, [passage]))
  if sections.size > 1 and sections[0].is_empty() { sections[1..] } else { sections }
}

fn Section.is_empty(self) -> Bool {
  @statements.is_empty() and @skipped.is_empty() and @sizes.is_empty() and @questions.is_empty()
}

// Returns none if there's no site beside the summary.
fn read_with_summary(text: Str, passages: [Passage], opening: Passage) -> List<Section>? {
  division = divide(passages, opening.depth)
  var sections = division.sections.map(it => read_site(text, it))
  for edit section in sections {
    if section.statements.is_empty() or section.passages[0].is_one_of(skipped_headings) {
      section.role = :skipped
    }
  }

  sites = sections.filter(it => it.role == :site)
  if sites.is_empty() { return none }
  sections.push(read_summary(text, division.summary, opening, sites))
  sections.sorted_by(it => it.span.start)
}

fn read_site(text: Str, passages: [Passage]) -> Section {
  read_checked(trusted => read_site_with(text, passages, trusted))
}

// Reads a section again, if some of its words were wrongly presumed to be about everyone.
fn read_checked(read_with: fn(List<Span>?) -> Section) -> Section {
  first = read_with(none)
  trusted = first.sound_presumptions()
  if trusted.size == first.presumptions.size { return first }

  // In "420 IDPs. 60% were IDPs", only the share itself keeps the 420 from being the total.
  second = read_with(trusted)
  others = second.sound_presumptions().filter(it => not trusted.has(it))
  if others.is_empty() { second } else { read_with(trusted + others) }
}

fn Section.sound_presumptions(self) -> List<Span> {
  @presumptions.filter(it => it.is_borne_out(@statements)).map(it => it.span)
}

// What a count means can depend on those after it, so a site may be read several times.
fn read_site_with(text: Str, passages: [Passage], trusted: List<Span>?) -> Section {
  var names: List<List<Piece>> = [pieces_of(passages[0].name)]
  var section = read_given(text, :site, passages, passages[0], Narrative([], [], trusted, names))
  var site = section.forget_site()

  // After "We counted 420 people in Kalma", the label of "Kalma: 230 children" is the site's name.
  if site is some(place) and section.skipped.any(it => it.doubt == :unknown_label) {
    names.push(pieces_of(place.words.join(" ")))
    section = read_given(text, :site, passages, passages[0], Narrative([], [], trusted, names))
    site = section.forget_site()
  }

  // The households of "3,400 IDPs in 600 displaced households" are read once the IDPs are everyone.
  var groups = List<TotalGroup>()
  while next_total_group(section.statements, groups) is some(found) {
    groups.push(found)
    narrative = Narrative([], groups, trusted, copy names)
    section = read_given(text, :site, passages, passages[0], narrative)
    site = section.forget_site()
  }

  // Those surveyed are a part if there's another total, or an earlier count.
  if section.statements.any(it => it.survey is not none) {
    narrative = Narrative(totals_in(section.statements), groups, trusted, names)
    section = read_given(text, :site, passages, passages[0], narrative)
    if site is some(place) { section.forget_place(place) }
  }

  Section { ..section, place: site, groups }
}

// The sites say who everyone is. So no place or group that opens the summary is taken for them all,
// and those surveyed are a part if they would be at any site.
fn read_summary(text: Str, passages: [Passage], opening: Passage, sites: [Section]) -> Section {
  totals = sites.flat_map(site => totals_in(site.statements))
  names = SiteNames(sites.map(site => site.passages[0]))
  read_checked(trusted => {
    read_given(text, :summary, passages, opening, Narrative(totals, trusted: trusted), names: names)
  })
}

// `opening` is the passage whose heading names the section.
fn read_given(
  text: Str,
  role: Role,
  passages: [Passage],
  opening: Passage,
  take narrative: Narrative,
  names: SiteNames = SiteNames(),
) -> Section {
  var section = Section {
    role,
    name: opening.name,
    date: opening.date?.written,
    heading: opening.heading,
    span: span_from(opening, passages),
    passages,
    statements: [],
    skipped: [],
    sizes: [],
    percentages: [],
    questions: [],
  }

  for at, passage in passages {
    if passage.heading_before_date() is some(span) {
      section.skipped.extend(passed_over(tokenize(text, span)))
    }

    narrative.end_lists()
    headed = names.over(passages[..=at], opening.depth)
    for sentence in take sentences(text, passage.body()) {
      section.read_sentence(text, sentence, edit narrative, names, headed)
    }
  }

  section.statements = narrative.statements
  section.skipped = narrative.skipped + section.skipped
  section.presumptions = narrative.presumptions.made
  section
}

fn pieces_of(name: Str) -> List<Piece> {
  fold(tokenize(name, Span { start: 0, end: name.size })).filter(it => not is_mark(it.word))
}

fn span_from(opening: Passage, passages: [Passage]) -> Span {
  var span = opening.span
  for passage in passages {
    if passage.span.start == span.end and passage.depth > opening.depth {
      span.end = passage.span.end
    }
  }

  span
}

// `headed` are the sites that the headings over it name.
fn Section.read_sentence(
  edit self,
  text: Str,
  take sentence: List<Token>,
  edit narrative: Narrative,
  names: SiteNames,
  headed: [Text],
) {
  names.drop_dates(edit sentence)
  @percentages.extend(take_percentages(edit sentence))
  if @role == :summary and read_summary_question(text, sentence) is some(question) {
    // It's taken at its word, so that no count in the summary can change its answer.
    @questions.push(Question { ..question, overlooked_site: names.overlooked_in(question.wording) })
  } else if @role != :summary and read_question(text, sentence) is some(question) {
    description = question.description.map(it => narrative.in_context(it))
    @questions.push(Question { ..question, description })
  } else if sentence[0].word != "how" and sentence.last()?.word != "?" {
    var tokens = sentence.filter(token => token.word is not "." | "!")
    sites = names.take_from(edit tokens) + headed
    written_size = tokens.size
    if @role == :summary { tokens = without_all_sites(tokens) }
    says_all_sites = tokens.size < written_size
    if conclusion_in(tokens) is some(at) {
      numbers = fold(tokens[at..]).filter(piece => piece.is_amount())
      @skipped.extend(numbers.map(it => Skipped { span: it.span, doubt: :unchecked }))
      tokens.truncate(at)
    }

    while take_size(edit tokens) is some(size) { @sizes.push(size) }
    narrative.read(fold(tokens), layout_of(text, sentence), sites, says_all_sites)
    return
  } else {
    @skipped.extend(passed_over(sentence))
  }

  narrative.interrupt()
}

// The head counts in a heading, or in a question that the page doesn't answer.
fn passed_over(tokens: [Token]) -> List<Skipped> {
  head_counts_in(fold(tokens)).map(span => Skipped { span, doubt: :not_a_head_count })
}

// Where an "it follows that" starts. It's no evidence, even if it can't be checked as an answer.
fn conclusion_in(tokens: [Token]) -> Int? {
  words = tokens.map(token => token.word)
  for at in 0..words.size {
    if words[at..] is ["it", "follows", "that", ..] { return at }
  }

  none
}

// Takes a household size out of the sentence, so that its number isn't read as a count.
fn take_size(edit tokens: List<Token>) -> StatedSize? {
  phrase = try find_size(tokens.map(token => token.word))
  span = Span { start: tokens[phrase.from].span.start, end: tokens[phrase.until - 1].span.end }
  tokens.remove_range(phrase.from, phrase.until)
  StatedSize { span, size: phrase.size }
}

// Returns the place that was taken for the whole site, if any.
fn Section.forget_site(edit self) -> Place? {
  site = try site_of(@statements)
  @forget_place(site)
  site
}

// Saying that someone is at the site adds nothing, so those words are dropped.
fn Section.forget_place(edit self, site: Place) {
  for edit statement in @statements {
    statement.features.retain(feature => adds_to(feature, site))
    statement.whole.retain(feature => adds_to(feature, site))
    for edit list in statement.lists { list.retain(feature => adds_to(feature, site)) }
  }

  for edit question in @questions {
    if edit question.description is some(description) {
      description.subject.retain(feature => adds_to(feature, site))
      description.predicate.retain(feature => adds_to(feature, site))
    }
  }
}
