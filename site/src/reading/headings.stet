// Cuts a report at its headings, and tells which of the passages belong together.
import ./tokens { Span }

// A line that starts with #, and the text under it. Only a report's first passage has no heading.
pub data Passage { heading: Span?, name: Text, depth: Int, span: Span }

pub fn Passage.body(self) -> Span {
  Span { start: @heading?.end else @span.start, end: @span.end }
}

pub fn Passage.begins_summary(self) -> Bool {
  name = @name.lower_ascii()
  (name.strip_suffix(":") else name) is "all sites" | "summary" | "total" | "overall"
}

pub fn passages_of(text: Str) -> List<Passage> {
  var passages: List<Passage> = [
    Passage { heading: none, name: "", depth: 0, span: Span { start: 0, end: text.size } },
  ]
  var start = 0
  for line in text.split('\n') {
    if line.starts_with("#") {
      passages[passages.size - 1].span.end = start
      passages.push(Passage {
        heading: Span { start, end: start + line.size },
        name: line.replace("#", "").trim(),
        depth: line.bytes.find_where(it => it != '#') else line.size,
        span: Span { start, end: text.size },
      })
    }

    start += line.size + 1
  }

  passages
}

// The passages of each section that may be a site, and those that are the summary's.
pub data Division { sections: List<List<Passage>> = [], summary: List<Passage> = [] }

// `depth` is that of the summary's heading.
pub fn divide(passages: [Passage], depth: Int) -> Division {
  var division = Division {}, is_in_section = false

  // The depth of a summary heading that's inside a section, while its passages last.
  var interruption: Int? = none
  for passage in passages {
    if passage.depth <= (interruption else 0) { interruption = none }
    if passage.depth <= depth {
      is_in_section = passage.depth == depth and not passage.begins_summary()
      if is_in_section { division.sections.push([]) }
    } else if passage.begins_summary() and interruption is none {
      interruption = passage.depth
    }

    if is_in_section and interruption is none {
      division.sections[division.sections.size - 1].push(passage)
    } else {
      division.summary.push(passage)
    }
  }

  division
}
