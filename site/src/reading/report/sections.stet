// Reads a whole report. A line that starts with # begins another site, with a population of its
// own, unless there's a summary and the heading isn't as deep as that one's.
import ../../counting/units { HouseholdSize, Unit }
import ../doubts/doubts { Skipped }
import ../doubts/presumptions { Presumption }
import ../phrases/features { Feature }
import ../phrases/settings { Place }
import ../questions/questions { Question }
import ../rereading/hindsight { read_site, read_summary }
import ../rereading/total_groups { TotalGroup }
import ../rereading/whole_site { adds_to, at_site }
import ../statements { Statement }
import ../words/tokens { Span }
import ./brackets { Percentage }
import ./headings { Passage, divide, passages_of, skipped_headings, summary_openings }

pub data StatedSize { span: Span, size: HouseholdSize? }

// Beside a summary, a section is skipped if no count was read in it, or if its heading says so.
pub type Role = site | skipped | summary

// What the report says of one site, or of them all. `span` reaches from its heading through the
// deeper ones that follow, and the summary may have `passages` elsewhere too.
pub data Section {
  role: Role,
  name: Text,
  date: Text?,  // As it's written in the heading.
  heading: Span?,
  span: Span,
  passages: List<Passage>,
  statements: List<Statement> = [],
  skipped: List<Skipped> = [],
  sizes: List<StatedSize> = [],
  percentages: List<Percentage> = [],
  questions: List<Question> = [],
  presumptions: List<Presumption> = [],
  place: Place? = none,           // The place that's the whole site, if one was named.
  groups: List<TotalGroup> = [],  // The groups that everyone at the site is in.
}

pub fn Section.title(self) -> Text {
  if @name.is_empty() { "Untitled" } else { @name }
}

// The summary, without the counts that may be about just one site.
pub fn Section.about_all_sites(self) -> Section {
  Section { ..self, statements: @statements.filter(it => it.sites.is_empty()) }
}

// What features that were read in another section come to in this one. "Were IDPs" says nothing at
// a site that opens with "The camp hosts 3,400 IDPs".
pub fn Section.in_own_terms(self, features: [Feature], unit: Unit) -> List<Feature> {
  var own = features.map(it => if @place is some(site) { at_site(it, site) } else { it })
  for total in @groups { own = own.map(it => total.restate(it, unit)) }

  own
}

// There's always at least one section. They're in the order of their headings.
pub fn read_sections(text: Str) -> List<Section> {
  passages = passages_of(text)

  // Of several summary headings, the shallowest that has a site beside it sets the depth.
  for opening in summary_openings(passages) {
    if read_with_summary(text, passages, opening) is some(sections) { return sections }
  }

  sections = passages.map(passage => read_site(text, [passage]))
  if sections.size > 1 and sections[0].is_empty() { sections[1..] } else { sections }
}

fn Section.is_empty(self) -> Bool {
  @statements.is_empty() and @skipped.is_empty() and @sizes.is_empty() and @questions.is_empty()
}

// Returns none if there's no site beside the summary.
fn read_with_summary(text: Str, passages: [Passage], opening: Passage) -> List<Section>? {
  division = divide(passages, opening.depth)
  var sections = division.sections.map(it => read_site(text, it))
  for edit section in sections {
    if section.statements.is_empty() or section.passages[0].is_one_of(skipped_headings) {
      section.role = :skipped
    }
  }

  sites = sections.filter(it => it.role == :site)
  if sites.is_empty() { return none }
  sections.push(read_summary(text, division.summary, opening, sites))
  sections.sorted_by(it => it.span.start)
}

// Takes the place for the whole site. Saying that someone is there adds nothing, so those words are
// dropped.
pub fn Section.set_place(edit self, site: Place) {
  @place = site
  for edit statement in @statements {
    statement.features.retain(feature => adds_to(feature, site))
    statement.whole.retain(feature => adds_to(feature, site))
    for edit list in statement.lists { list.retain(feature => adds_to(feature, site)) }
  }

  for edit question in @questions {
    if edit question.description is some(description) {
      description.subject.retain(feature => adds_to(feature, site))
      description.predicate.retain(feature => adds_to(feature, site))
    }
  }
}
