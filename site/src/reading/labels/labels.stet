// The kinds of label. A label is the words before a colon, a dash or a bracket that counts follow,
// and what comes of it depends first on its figure.
//
// - Before a bare figure, as in "Men: 80", it becomes that count's own words (`ellipses.labeled`).
// - Before a count that has words, as in "Vaccinated: 12 boys", or before the lines under it, it
//   goes by its `LabelKind`.
import ../mentions/mentions { opening_place, read_frame }
import ../mentions/uncounted { names_uncounted }
import ../words/pieces { Piece }
import ../words/tokens { Span }
import ./captions { is_only_nouns_and_ages }
import ./sayings { said_by }
import ./titles { is_title }

pub type FigureForm = bare | worded

// A label that's in a run of them (runs.stet). Any before a bare figure is. One before a worded
// figure isn't if it opens its sentence and no other follows, since it then needs no run.
pub data Label { span: Span, figure: FigureForm }

pub type LabelKind =
  | who  // "Children" is the whole of its counts, as an `Uncounted` (scopes.stet).
  | group  // So is "Injured", which also makes up for an unknown label over it.
  | title  // "Total" and "By sex" add nothing.
  | place  // "In the school" says where they are.
  | saying(List<Piece>)  // "Vaccinated" gives its counts this verb, by a `Caption`.
  | unknown  // "Measles" has them left out, by a `Caption` too, unless it stands for the site.

// The first kind that fits decides.
pub fn kind_of_label(words: [Piece]) -> LabelKind {
  if names_uncounted(words) or read_frame(words) is not none {
    return if is_only_nouns_and_ages(words) { :who } else { :group }
  }

  if is_title(words) { return :title }
  if not opening_place(words + [words[0].reworded(":")]).is_empty() { return :place }
  :saying(said_by(words) else return :unknown)
}

// Whether the label would be lost, unless it's carried to its counts.
pub fn LabelKind.needs_carrying(self) -> Bool { self is :place | :saying(_) | :unknown }
