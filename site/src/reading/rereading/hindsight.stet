// What a count means can depend on those after it, so a section may be read several times. Each
// reading starts afresh, with just the hindsight of those before it.
import ../phrases/settings { Place }
import ../report/headings { Passage }
import ../report/sections { Section }
import ../report/site_names { SiteNames }
import ../report/sources { Source }
import ../statements { Statement }
import ../words/pieces { Piece, fold }
import ../words/tokens { Span, tokenize }
import ../words/vocabulary { is_mark }
import ./surveys { Total, totals_in }
import ./total_groups { TotalGroup, next_total_group }
import ./whole_site { site_of }

pub data Hindsight {
  trusted: List<Span>? = none,  // The presumptions that were borne out. At first, any is trusted.
  own_names: List<List<Piece>> = [],  // What the site is called. The summary has none.
  groups: List<TotalGroup> = [],  // Those that everyone at the site is in.
  totals: Totals? = none,
}

// The site's totals, and its place, as they were before those surveyed were made a part.
pub data Totals { by_unit: List<Total>, place: Place? = none }

// What a reading of a site may show, in the order that it's looked for.
type Lesson =
  | own_name     // After "We counted 420 people in Kalma", a label "Kalma:" is the site's name.
  | total_group  // Everyone is an IDP after "3,400 IDPs". Their households may then be a total too.
  | totals       // Those surveyed are a part if there's another total, or an earlier count.

pub fn read_site(text: Str, passages: [Passage]) -> Section {
  source = Source { text, role: :site, passages, opening: passages[0] }
  own_names: List<List<Piece>> = [pieces_of(passages[0].name)]
  with_presumptions_checked(trusted => read_and_learn(source, Hindsight { trusted, own_names }))
}

// The sites say who everyone is. So no place or group that opens the summary is taken for them all,
// and those surveyed are a part if they would be at any site.
pub fn read_summary(text: Str, passages: [Passage], opening: Passage, sites: [Section]) -> Section {
  site_names = SiteNames(sites.map(site => site.passages[0]))
  source = Source { text, role: :summary, passages, opening, site_names }
  totals = Totals { by_unit: sites.flat_map(site => totals_in(site.statements)) }
  with_presumptions_checked(trusted => source.read(Hindsight { trusted, totals }))
}

// Starts over if some words were wrongly presumed to be about everyone, since any lesson may have
// come from those words.
fn with_presumptions_checked(read_with: fn(List<Span>?) -> Section) -> Section {
  first = read_with(none)
  trusted = sound_presumptions(first)
  if trusted.size == first.presumptions.size { return first }

  // In "420 IDPs. 60% were IDPs", only the share itself keeps the 420 from being the total.
  second = read_with(trusted)
  others = sound_presumptions(second).filter(it => not trusted.has(it))
  if others.is_empty() { second } else { read_with(trusted + others) }
}

fn sound_presumptions(section: Section) -> List<Span> {
  section.presumptions.filter(it => it.is_borne_out(section.statements)).map(it => it.span)
}

// Reads the site once, and again for each thing that's learned of it.
fn read_and_learn(source: Source, take known: Hindsight) -> Section {
  var section = source.read(known)
  for lesson in Lesson.all {
    while known.learn(lesson, section) { section = source.read(known) }
  }

  section
}

// Returns false if the latest reading shows nothing more of this kind.
fn Hindsight.learn(edit self, lesson: Lesson, latest: Section) -> Bool {
  match lesson {
    :own_name => {
      place = latest.place else return false
      if @own_names.size > 1 or latest.skipped.all(it => it.doubt != :unknown_label) {
        return false
      }

      @own_names.push(pieces_of(place.words.join(" ")))
    }
    :total_group => @groups.push(next_total_group(latest.statements, @groups) else return false)
    :totals => {
      if @totals is not none or latest.statements.all(it => it.survey is none) { return false }
      @totals = Totals { by_unit: totals_in(latest.statements), place: latest.place }
    }
  }

  true
}

// The place that's the whole site, given the statements of a new reading.
pub fn Hindsight.place_of_site(self, statements: [Statement]) -> Place? {
  if @totals is some(totals) { totals.place } else { site_of(statements) }
}

fn pieces_of(name: Str) -> List<Piece> {
  fold(tokenize(name, Span { start: 0, end: name.size })).filter(it => not is_mark(it.word))
}
