// Checks a percentage in brackets against the groups that hold its count. It changes no figure.
import ../counting/group { Group }
import ../counting/nesting { is_same }
import ../counting/range { Count, Range }
import ../counting/share { Share }
import ../reading/features { group_of }
import ../reading/brackets { Percentage }
import ./answers { Counts }
import ./census { Census }
import ./cohorts { cohorts_of, relation }
import ./names { full_name }

// A count, and a group that it could be a percentage of.
data Ratio { part: Range, whole: Range, whole_name: Text, is_rough: Bool }

// Says how the count stands to each group that holds it. It's empty unless none of them fits.
pub fn explain_misfit(percentage: Percentage, counts: Counts) -> List<Text> {
  var ratios = List<Ratio>()
  for census in [counts.people, counts.households] {
    for source, entry in census.entries {
      if not percentage.numbers.any(it => it == entry.statement.number) { continue }
      ratios.extend(ratios_of(census, source) else return [])
    }
  }

  is_met = percentage.share is some(share) and ratios.any(it => can_be(share, it.part, it.whole))
  if is_met { [] } else { ratios.map(it => it.in_words(percentage.written)) }
}

// Returns none if there's no telling, since the count or one of its wholes is in a clash.
fn ratios_of(census: Census, source: Int) -> List<Ratio>? {
  if census.is_disputed(source) { return none }
  entry = census.entries[source]
  var ratios = List<Ratio>()
  for (name, group) in wholes_of(census, source) {
    figure = try census.figure(group)
    if figure.measure.range.high == 0 { continue }
    is_rough = figure.is_rough or entry.statement.amount.is_rough
    ratios.push(Ratio {
      part: entry.range,
      whole: figure.measure.range,
      whole_name: name,
      is_rough,
    })
  }

  ratios
}

// The counted groups that hold an entry's. A group that's known exactly from the others is as good
// as counted, if it's the total or the one that the sentence names.
fn wholes_of(census: Census, source: Int) -> List<(Text, Group)> {
  entry = census.entries[source]
  var wholes = cohorts_of(census)
    .filter(it => not it.sources.is_empty() and relation(census, entry.group, it.group) == :inside)
    .map(it => (it.name(), it.group))
  for features in [entry.statement.whole[..0], entry.statement.whole[..]] {
    group = group_of(features)
    if wholes.any(it => is_same(it.1, group)) { continue }
    if census.figure(group)?.measure.range.is_exact() else false {
      wholes.push((full_name(census.unit, features), group))
    }
  }

  wholes.filter(it => not is_same(it.1, entry.group))
}

// Whether some count in `part`, over some size in `whole` that could hold it, is within the share.
fn can_be(share: Share, part: Range, whole: Range) -> Bool {
  Share { least, most, out_of, .. } = share

  // Each count has a smallest whole. After a few thousand at most, the share is wide enough to hit.
  var count = max(part.low, (max(whole.low, 1) * least).ceil_div(out_of))
  while count <= (part.high else count) {
    size = max(max(whole.low, 1), max(count, (count * out_of).ceil_div(most)))
    if size > (whole.high else size) { return false }
    if size * least <= count * out_of { return true }
    count += 1
  }

  false
}

// The true percentage has as many decimals as the written one.
fn Ratio.in_words(self, written: Str) -> Text {
  opening = "Among the {@whole_name}, {@part.in_words()} of {@whole.in_words()}"
  if not @part.is_exact() or not @whole.is_exact() { return "{opening} can't be {written}." }

  decimals = (written.cut('.').1 else "").bytes.count(it => it.is_digit())
  scale = 10.pow(min(decimals, 2))
  rounded = (@part.low * 200 * scale + @whole.low) / (@whole.low * 2)
  fraction = if scale == 1 { "" } else { ".{(rounded % scale).zero_pad(min(decimals, 2))}" }
  "{opening} is {if @is_rough { "an estimated " } else { "" }}{rounded / scale}{fraction}%."
}
