// Reports that several tests use, and ways to read back what the page makes of one.
import ../assessment/census { Census }
import ../assessment/findings { Finding }
import ../assessment/sites { Site, assess }
import ../counting/group { Group }
import ../counting/range { Range }
import ../reading/phrases/features { group_of }
import ../reading/questions/questions { describe_wording }
import ../reading/report/sections { read_sections }

pub const total = "We counted 420 people."

pub const brief = "We counted 420 people, of whom 230 were children; 60 of the children were under "
  + "five, and 90 people had no shelter."

pub fn people_in(text: Str) -> Census { Census(:people, read_sections(text)[0].statements) }

pub fn group_named(wording: Str) -> Group {
  group_of((describe_wording(wording) else panic("unread")).features())
}

// What's under the report: each answer that's offered, or else the reason for the note.
pub fn notes_on(text: Str) -> List<Text> {
  assess(text)[0].findings.map(it => it.replacement else it.reasons.first() else it.topic.title)
}

// Each note's kind, and the words that it's about.
pub fn quotes_in(text: Str) -> List<Text> {
  assess(text).flat_map(site => site.findings).map(it => "{it.topic.name}: {it.span.of(text)}")
}

// The figure that answers "How many {wording}?", whatever else gets a note.
pub fn answer_to(report: Str, wording: Str) -> Text {
  assess("{report} How many {wording}?")[0].findings
      .first_where(it => it.topic == :answered)?.replacement
      .map(it => without_wording(it, wording))
    else "refused"
}

// Cuts an answer's sentence down to its figure.
pub fn without_wording(answer: Str, wording: Str) -> Text {
  answer.replace("It follows that ", "").replace(" {wording}.", "")
}

// The range that answers "How many {wording}?", as it's read back once it's in the report. The
// report must then have no note at all.
pub fn inserted_range(report: Str, wording: Str) -> Range {
  asked = "{report} How many {wording}?"
  notes = notes_on(asked)
  [sentence] = notes else panic("{asked} {notes.join(" ")}")
  site = assess("{report} {sentence}")[0]
  some(:count(range)) =
    site.section.questions.first()?.given?.amount.quantity else panic("{asked} {sentence}")
  expect site.findings == []
  range
}

pub fn how_many(report: Str, wording: Str) -> Text { inserted_range(report, wording).in_figures() }

// Each row of the trees, as "whole > label count", with "≈" before an estimate.
pub fn rows_of(text: Str) -> List<Text> { rows_at(assess(text)[0]) }

pub fn rows_at(site: Site) -> List<Text> {
  site.rows.map(row => {
    whole = row.position.parent.map(id => "{id} > ") else ""
    sign = if row.figure?.is_rough else false { "≈" } else { "" }
    "{whole}{row.label} {sign}{row.range()?.in_figures() else "?"}"
  })
}

pub const north = "# North\nWe counted 420 people, of whom 230 were children. 90 people had no "
  + "shelter. 40 people were injured.\n"

pub const south =
  "# South\nWe counted 300 people, of whom 100 were children. 250 people had no shelter.\n"

// Two sites, and a summary with nothing in it yet.
pub const two_sites = north + south + "# All sites\n"

pub const dated_sites = "# North (3 March 2026)\n"
  + "We counted 420 people, of whom 230 were children. 90 people had no shelter.\n"
  + "# South (4 Mar)\n"
  + "We counted 300 people, of whom 100 were children. 250 people had no shelter.\n"
  + "# All sites\n"

pub fn summary_of(text: Str) -> Site {
  assess(text).first_where(site => site.summary is not none) else panic("{text}")
}

// The notes of every section.
pub fn notes_in(text: Str) -> List<Text> {
  assess(text).flat_map(site => site.findings).map(in_full)
}

// The summary's notes, once it has the sentence. No such sentence may change its rows.
pub fn checked(sentence: Str, report: Str = two_sites) -> List<Text> {
  summary = summary_of("{report}{sentence}")
  expect rows_at(summary) == rows_at(summary_of(report))
  summary.findings.map(in_full)
}

// A note's topic, all of its reasons, and what it offers.
fn in_full(note: Finding) -> Text {
  offer = note.replacement.map(words => " → {words}") else ""
  "{note.topic.name}: {note.reasons.join(" | ")}{offer}"
}
