// Checks a percentage in brackets against the groups that hold its count. It changes no figure.
import ../counting/group { Group }
import ../counting/nesting { is_same }
import ../counting/range { Count, Range }
import ../counting/share { Share }
import ../reading/phrases/features { Feature, group_of }
import ../reading/report/brackets { Percentage }
import ./answers { Counts }
import ./census { Census, Entry, Figure }
import ./cohorts { cohorts_of, relation }
import ./names { full_name }

// A count, and a group that it could be a percentage of.
pub type Ratio { part: Range, whole: Range, group: Group, whole_name: Text, is_rough: Bool }

// Says how the count stands to each group that holds it. It's empty unless none of them fits.
// `summed` gives an entry's ratios to the sites' sums. A group that the summary counts too has to
// fit both ways.
pub fn explain_misfit(
  percentage: Percentage,
  counts: Counts,
  summed: fn(Entry) -> List<Ratio>?,
) -> List<Text> {
  var reasons = List<Text>()
  for census in [counts.people, counts.households] {
    for source, entry in census.entries {
      if not percentage.numbers.any(it => it == entry.statement.number) { continue }
      if census.is_disputed(source) { return [] }
      written = ratios_of(entry, census, features => census.figure(group_of(features)))
      ratios = (written else return []) + (summed(entry) else return [])
      misfits = ratios.filter(it => not it.fits(percentage))
      if ratios.any(it => misfits.all(misfit => not is_same(misfit.group, it.group))) { return [] }
      for misfit in misfits {
        reason = misfit.in_words(percentage.written)
        if not reasons.has(reason) { reasons.push(reason) }
      }
    }
  }

  reasons
}

// Says how the count stands to each of the groups. It's empty if any of them fits.
pub fn explain_ratios(percentage: Percentage, ratios: [Ratio]) -> List<Text> {
  if ratios.any(it => it.fits(percentage)) { return [] }
  ratios.map(it => it.in_words(percentage.written))
}

pub fn Ratio.at(self, site: Str) -> Ratio {
  Ratio { ..self, whole_name: "{@whole_name} in {site}" }
}

fn Ratio.fits(self, percentage: Percentage) -> Bool {
  percentage.share is some(share) and can_be(share, @part, @whole)
}

// `census` has the groups that were counted, and `figure_of` their sizes. Returns none if there's
// no telling, since one of the count's wholes is in a clash.
pub fn ratios_of(
  entry: Entry,
  census: Census,
  figure_of: fn([Feature]) -> Figure?,
) -> List<Ratio>? {
  var ratios = List<Ratio>()
  for features in wholes_of(entry, census, figure_of) {
    if ratio_to(entry, features, try figure_of(features)) is some(ratio) { ratios.push(ratio) }
  }

  ratios
}

// Returns none if nobody has the features, whose `figure` this is.
pub fn ratio_to(entry: Entry, features: [Feature], figure: Figure) -> Ratio? {
  if figure.measure.range.high == 0 { return none }
  Ratio {
    part: entry.range,
    whole: figure.measure.range,
    group: group_of(features),
    whole_name: full_name(entry.statement.unit, features),
    is_rough: figure.is_rough or entry.statement.amount.is_rough,
  }
}

// The counted groups that hold an entry's. A group that's known exactly from the others is as good
// as counted, if it's the total or the one that the sentence names.
fn wholes_of(
  entry: Entry,
  census: Census,
  figure_of: fn([Feature]) -> Figure?,
) -> List<List<Feature>> {
  var wholes = cohorts_of(census)
    .filter(it => not it.sources.is_empty() and relation(census, entry.group, it.group) == :inside)
    .map(it => it.features)
  for features in [entry.statement.whole[..0], entry.statement.whole[..]] {
    if wholes.any(it => is_same(group_of(it), group_of(features))) { continue }
    if figure_of(features)?.measure.range.is_exact() else false { wholes.push(features) }
  }

  wholes.filter(it => not is_same(group_of(it), entry.group))
}

// Whether some count in `part`, over some size in `whole` that could hold it, is within the share.
fn can_be(share: Share, part: Range, whole: Range) -> Bool {
  Share { least, most, out_of, .. } = share

  // Each count has a smallest whole. After a few thousand at most, the share is wide enough to hit.
  var count = max(part.low, (max(whole.low, 1) * least).ceil_div(out_of))
  while count <= (part.high else count) {
    size = max(max(whole.low, 1), max(count, (count * out_of).ceil_div(most)))
    if size > (whole.high else size) { return false }
    if size * least <= count * out_of { return true }
    count += 1
  }

  false
}

// The true percentage has as many decimals as the written one.
fn Ratio.in_words(self, written: Str) -> Text {
  opening = "Among the {@whole_name}, {@part.in_words()} of {@whole.in_words()}"
  if not @part.is_exact() or not @whole.is_exact() { return "{opening} can't be {written}." }

  decimals = (written.cut('.').1 else "").bytes.count(it => it.is_digit())
  scale = 10.pow(min(decimals, 2))
  rounded = (@part.low * 200 * scale + @whole.low) / (@whole.low * 2)
  fraction = if scale == 1 { "" } else { ".{(rounded % scale).zero_pad(min(decimals, 2))}" }
  "{opening} is {if @is_rough { "an estimated " } else { "" }}{rounded / scale}{fraction}%."
}
