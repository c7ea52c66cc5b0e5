// Which stretches of the report are highlighted, and how.
import ../assessment/findings { Topic }
import ../assessment/sites { Site }
import ../edits { Edit }
import ../reading/words/tokens { Span }
import ./tints { tint }

pub type Style = count | size | heading | answer | question | clash | warning | passed_over

pub data Mark { span: Span, style: Style, tint: Int = 0 }

// A stretch of text, with the mark that's on it.
pub data Segment { text: Text, mark: Mark? }

// Where two marks overlap, the later one shows.
pub fn marks_of(site: Site) -> List<Mark> {
  section = site.section
  counts = site.rows.flat_map(row => site.spans_of(row)
    .map(span => Mark { span, style: :count, tint: tint(row) }))

  // A count in the summary may be of a group that has no row.
  rowless = if site.summary is none { [] } else { section.statements }
  var marks = rowless.map(it => Mark { span: it.span, style: :count })
    + counts.sorted_by(mark => mark.span.start)
  for passage in section.passages {
    if passage.heading is some(span) { marks.push(Mark { span, style: :heading }) }
  }

  for stated in section.sizes { marks.push(Mark { span: stated.span, style: :size }) }
  for question in section.questions { marks.push(Mark { span: question.span, style: :answer }) }
  for finding in site.findings {
    marks.push(Mark { span: finding.span, style: style_of(finding.topic) })
  }

  marks
}

table style_of(topic: Topic) -> Style {
  :impossible or :off_the_sum => :clash
  :answered                   => :question
  :mismatched or :not_added or :out_of_date or :unanswered => :warning
  :unchecked or :no_such_day or :separate or :left_out => :warning
  :passed_over                => :passed_over
}

// Keeps the marks on their words between an edit and the next reading.
pub fn carry_over(marks: [Mark], before: Str, after: Str) -> List<Mark> {
  change = Edit.between(before, after)
  marks.filter_map(mark => {
    span = Span { start: try change.move(mark.span.start), end: try change.move(mark.span.end) }

    some(Mark { ..mark, span })
  })
}

pub fn segments(text: Str, marks: [Mark]) -> List<Segment> {
  var cuts: List<Int> = [0, text.size]
  for mark in marks { cuts.extend([mark.span.start, mark.span.end]) }
  cuts.sort()

  var found = List<Segment>()
  for at in 1..cuts.size {
    (start, end) = (cuts[at - 1], cuts[at])
    mark = marks.last_where(it => it.span.start <= start and end <= it.span.end)
    if start < end { found.push(Segment { text: text[start..end], mark }) }
  }

  found
}
