// Cuts a report at its headings, and tells which of the passages belong together.
import unicode
import ../words/tokens { Span }
import ./dates { HeadingDate, date_of_heading }

// A line that starts with #, and the text under it. Only a report's first passage has no heading.
// `name` leaves out the date.
pub data Passage { heading: Span?, name: Text, date: HeadingDate? = none, depth: Int, span: Span }

pub fn Passage.heading_before_date(self) -> Span? {
  @heading.map(it => Span { ..it, end: @date?.span.start else it.end })
}

pub fn Passage.body(self) -> Span {
  Span { start: @heading?.end else @span.start, end: @span.end }
}

pub fn Passage.begins_summary(self) -> Bool {
  key_of(@name) is "all sites" | "summary" | "total" | "overall"
}

// The same for two headings that differ only in case, in spacing or by a closing colon.
pub fn key_of(name: Str) -> Text {
  end = name.bytes.find_last_where(it => it != ':' and not it.is_space()) else -1
  unicode.name_key(name[..end + 1].words().list().join(" "))
}

// The headings of a report's parts that are no places. Beside a summary, the first are skipped, and
// the text under the others is the summary's.
pub const skipped_headings: List<Text> = [
  "Introduction", "Background", "Context", "Method", "Methodology", "Limitation", "Annex",
]

pub const summed_up_headings: List<Text> = [
  "Executive summary", "Overview", "Key finding", "Conclusion", "Recommendation", "Priority need",
  "Health", "Nutrition", "Shelter", "WASH", "Food security", "Protection", "Education",
]

// Its case, a colon and a plural make no difference.
pub fn Passage.is_one_of(self, headings: [Text]) -> Bool {
  name = key_of(@name)
  headings.map(it => it.lower_ascii()).any(it => name == it or is_plural_of(name, it))
}

fn is_plural_of(words: Str, singular: Str) -> Bool {
  if singular.strip_suffix("y") is some(stem) { return words == "{stem}ies" }
  words.strip_prefix(singular) is some("s" | "es")
}

// The first summary heading of each depth, shallowest first. One that's inside a part such as
// "# Health" is left out if that part is beside a summary, since its subheadings are no places.
pub fn summary_openings(passages: [Passage]) -> List<Passage> {
  var openings = List<Passage>()
  for passage in passages.filter(it => it.begins_summary()).sorted_by(it => it.depth) {
    if openings.all(
      it => it.depth < passage.depth and not is_in_part(passage, passages, it.depth)
    ) {
      openings.push(passage)
    }
  }

  openings
}

fn is_in_part(inner: Passage, passages: [Passage], depth: Int) -> Bool {
  passages.last_where(it => it.span.start < inner.span.start and it.depth <= depth) is some(outer)
    and outer.depth == depth
    and outer.is_one_of(skipped_headings + summed_up_headings)
}

pub fn passages_of(text: Str) -> List<Passage> {
  var passages: List<Passage> = [
    Passage { heading: none, name: "", depth: 0, span: Span { start: 0, end: text.size } },
  ]
  var start = 0
  for line in text.split('\n') {
    if line.starts_with("#") {
      passages[passages.size - 1].span.end = start
      heading = Span { start, end: start + line.size }
      date = date_of_heading(line, start)
      passages.push(Passage {
        heading,
        name: date?.name_in(text, heading) else line.replace("#", "").trim(),
        date,
        depth: line.bytes.find_where(it => it != '#') else line.size,
        span: Span { start, end: text.size },
      })
    }

    start += line.size + 1
  }

  passages
}

// The passages of each section that may be a site, and those that are the summary's.
pub data Division { sections: List<List<Passage>> = [], summary: List<Passage> = [] }

// `depth` is that of the summary's heading.
pub fn divide(passages: [Passage], depth: Int) -> Division {
  var division = Division {}, is_in_section = false
  for passage in passages {
    if passage.depth <= depth {
      is_in_section = passage.depth == depth
        and not passage.begins_summary()
        and not passage.is_one_of(summed_up_headings)
      if is_in_section { division.sections.push([]) }
    }

    if is_in_section {
      division.sections[division.sections.size - 1].push(passage)
    } else {
      division.summary.push(passage)
    }
  }

  division
}
