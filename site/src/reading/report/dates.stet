// Reads the date of a visit, as in the heading "# South (4 March 2026)".
import time
import unicode
import ../words/tokens { Span, Token }
import ../words/vocabulary { is_month }

// A day as it's written, which the calendar may not have.
pub data Day { year: Int?, month: Int, number: Int }

const a_leap_year = 2000

// With no year, it's enough that some year has it.
pub fn Day.exists(self) -> Bool {
  time.Date.of(@year else a_leap_year, @month, @number) is not none
}

// `span` includes the brackets, and `written` is what they hold.
pub data HeadingDate { span: Span, written: Text, day: Day }

// The date that ends a heading, if there's a name before it. `start` is where the line is.
pub fn date_of_heading(line: Str, start: Int) -> HeadingDate? {
  (before, bracketed) = line.cut_last('(')
  (inside, after) = (try bracketed).cut(')')
  if bare(before).is_empty() or bare(try after) is not "" | ":" { return none }

  span = Span { start: start + before.size, end: start + before.size + inside.size + "()".size }
  HeadingDate { span, written: unicode.trim(inside), day: try read_day(inside) }
}

// What's left of the heading that the date was read from.
pub fn HeadingDate.name_in(self, text: Str, heading: Span) -> Text {
  bare(text[heading.start..@span.start]) + bare(text[@span.end..heading.end])
}

fn bare(words: Str) -> Text { unicode.trim(words.replace("#", "")) }

// How many of a sentence's tokens are the date in brackets that they open with, if they do.
pub fn bracketed_date_size(tokens: [Token]) -> Int? {
  if tokens.first()?.word != "(" { return none }
  end = try tokens.find_where(it => it.word == ")")
  words = tokens[1..end].map(it => it.word).join(" ").replace(" - ", "-")
  if read_day(words) is none { none } else { end + 1 }
}

// Reads "4 March 2026", "4 Mar" or "2026-03-04". A word processor may have made its spaces
// unbreakable.
fn read_day(written: Str) -> Day? {
  spaced = written.lower_ascii().replace("\u{a0}", " ").replace("\u{202f}", " ")
  match spaced.words().list() {
    [day, month] => Day { year: none, month: try month_of(month), number: try digits(day, 1, 2) }
    [day, month, year] => Day {
      year: try digits(year, 4, 4),
      month: try month_of(month),
      number: try digits(day, 1, 2),
    }
    [word] => {
      [year, month, day] = word.split('-').list() else return none
      Day {
        year: try digits(year, 4, 4),
        month: try digits(month, 2, 2),
        number: try digits(day, 2, 2),
      }
    }
    else => none
  }
}

fn digits(word: Str, fewest: Int, most: Int) -> Int? {
  if fewest <= word.size <= most { word.parse_digits(10) } else { none }
}

const month_openings: List<Text> = [
  "jan", "feb", "mar", "apr", "may", "jun", "jul", "aug", "sep", "oct", "nov", "dec",
]

fn month_of(word: Str) -> Int? {
  if not is_month(word) { return none }
  month_openings.find_where(it => word.starts_with(it)).map(at => at + 1)
}
