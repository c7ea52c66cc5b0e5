// Adds up the sites. It's never given the summary's own text, so nothing there can change a figure.
import ../counting/group { Group, Member, head_count }
import ../counting/nesting { is_same }
import ../counting/range { Range, covers }
import ../counting/units { Unit }
import ../reading/phrases/features { Feature, group_of, number_with }
import ../reading/report/headings { key_of }
import ../reading/report/sections { Section }
import ./answers { Answer, Counts, Refusal, implied_unit, leaves_of }
import ./census { Census }
import ./settling { settle_loosely }
import ./sums { Part, Sum, hold, is_sum_of }

// A site, as far as it takes part in a sum.
pub data Addend { section: Section, counts: Counts }

pub fn Addend.name(self) -> Text { @section.title() }

pub fn Addend.name_key(self) -> Text { key_of(@section.name) }

pub type Tally { pub readonly sites: List<Addend> }
  // No site is in it twice.
  claim every later in 0..@sites.size {
    every earlier in 0..later { @sites[earlier].name_key() != @sites[later].name_key() }
  }

// Whether each site's report could be describing its population.
pub spec fn Tally.allows(self, unit: Unit, populations: [List<Member>]) -> Bool {
  populations.size == @sites.size
    and every at, site in @sites { site.counts.census(unit).allows(populations[at]) }
}

// How many have all of the features, at each site.
pub spec fn Tally.true_counts(
  self,
  unit: Unit,
  features: [Feature],
  populations: [List<Member>],
) -> [Int] {
  range_list(0, @sites.size).map(at => @sites[at].true_count(unit, features, populations[at]))
}

spec fn Addend.true_count(self, unit: Unit, features: [Feature], population: [Member]) -> Int {
  number_with(@section.in_own_terms(features, unit), population)
}

// The position of a site that has the name of an earlier one.
pub data Namesake { at: Int }

pub fn Tally.new(sites: [Addend]) -> Tally fails Namesake {
  claim if succeeds { identical(result.sites[..], sites) }
  claim fails == any later in 0..sites.size {
    any earlier in 0..later { sites[earlier].name_key() == sites[later].name_key() }
  }

  keys = sites.map(site => site.name_key())
  for at, name in keys {
    if keys[..at].has(name) { fail Namesake { at } }
  }

  Tally { sites }
}

// The same sites, with each rough figure given its slack.
pub fn Tally.loosened(self) -> Tally {
  Tally {
    sites: @sites.map(site => {
      if site.section.statements.all(it => it.amount.slack is none) { return site }
      Addend { ..site, counts: settle_loosely(site.section).counts }
    }),
  }
}

// A tally of each site that has one of these headings, by itself.
pub fn Tally.singled_out(self, headings: [Text]) -> List<Tally> {
  @sites.filter(site => headings.has(site.section.name)).map(site => Tally { sites: [site] })
}

// Some phrase of these that no site counted. It's empty if none counted anything in the unit.
pub fn Tally.uncounted(self, unit: Unit, features: [Feature]) -> List<Feature>? {
  if not @sites.any(site => site.has_counted([], unit)) { return [] }
  [
    try leaves_of(features)
      .first_where(leaf => not @sites.any(it => it.has_counted([copy leaf], unit))),
  ]
}

// How many have all of the features, by the sites' counts in that unit alone.
pub fn Tally.sum(self, unit: Unit, features: [Feature]) -> Sum {
  claim result.parts.map(part => part.site) == @sites.map(site => site.name())

  // The sum holds the true count, even where a site never mentions the group.
  claim every populations: List<List<Member>> {
    if @allows(unit, populations) and result.range() is some(total) {
      covers(total, @true_counts(unit, features, populations).sum())
    }
  }

  // Only a site that has a clash, or an impossible share, withholds its part.
  claim every populations: List<List<Member>> {
    every at, site in @sites {
      if @allows(unit, populations) and result.parts[at].range is none {
        is_in_doubt(site.counts.census(unit))
      }
    }
  }

  Sum { parts: @sites.map(site => site.part(unit, features)) }
}

spec fn is_in_doubt(census: Census) -> Bool {
  census.has_clash() or any it in census.entries { it.statement.amount.quantity is :invalid }
}

fn Addend.part(self, unit: Unit, features: [Feature]) -> Part {
  claim result.site == @name()
  claim every population: List<Member> {
    if @counts.census(unit).allows(population) {
      match result.range {
        some(range) => covers(range, @true_count(unit, features, population))
        none => is_in_doubt(@counts.census(unit))
      }
    }
  }

  census = @counts.census(unit)
  group = group_of(@section.in_own_terms(features, unit))
  (range, sources) = shown_figure(census, group) else return Part { site: @name(), range: none }
  statements = sources.map(source => census.entries[source].statement)
  Part {
    site: @name(),
    range,
    is_estimate: statements.any(it => it.amount.is_rough),
    evidence: statements.map(it => it.span),
  }
}

// The figure that the site's own tree would give the group, and the entries that it rests on.
fn shown_figure(census: Census, group: Group) -> (Range, List<Int>)? {
  claim every population: List<Member> {
    if census.allows(population) {
      match result {
        some((range, _)) => covers(range, head_count(group, population))
        none => is_in_doubt(census)
      }
    }
  }

  var stated: (Range, List<Int>)? = none
  for source, entry in census.entries {
    if not is_same(entry.group, group) { continue }
    if census.is_disputed(source) or entry.statement.amount.quantity is :invalid { return none }
    if stated is none and entry.statement.amount.quantity is :count(range) {
      stated = (range, [source])
    }
  }

  figure = census.figure(group) else return stated
  (figure.measure.range, figure.sources)
}

// Works the question out at each site, and adds the answers. If no unit is named, the features
// decide it, once for all of the sites.
pub fn Tally.how_many(self, named: Unit?, features: [Feature]) -> Answer fails Refusal {
  claim if succeeds and named is some(unit) { result.unit == unit }

  // Each site is added once, and its households become people only at its own stated size.
  claim if succeeds {
    is_sum_of(result.range(), result.parts)
      and result.parts.size == @sites.size
      and every at, part in result.parts { @sites[at].gives(part, result.unit, features) }
  }

  claim if succeeds and result.parts.any(part => part.is_estimate or part.size is not none) {
    result.is_estimate()
  }

  // If none were turned into people, the answer holds the true count.
  claim every populations: List<List<Member>> {
    if succeeds and not result.is_by_site_sizes() and @allows(result.unit, populations) {
      covers(result.range(), @true_counts(result.unit, features, populations).sum())
    }
  }

  leaves = leaves_of(features)
  unit = named else implied_unit(leaves, leaf => @is_of_people(leaf))
  for leaf in leaves {
    if @objection_to(leaf, unit) is some(refusal) { fail refusal }
  }

  parts = @answers(unit, features)
  prove every populations: List<List<Member>> {
    if parts.all(part => part.size is none) and @allows(unit, populations) {
      hold(parts, @true_counts(unit, features, populations))
    }
  }

  figure = Sum { parts }.figure() else panic("an answer is refused, and never withheld")
  Answer { unit, figure, parts }
}

// Each site's part of an answer, even if none of them counted the group.
pub fn Tally.answers(self, unit: Unit, features: [Feature]) -> List<Part> fails Refusal {
  claim if succeeds {
    result.size == @sites.size
      and every at, part in result { @sites[at].gives(part, unit, features) }
  }

  var parts = List<Part>(), refusals = List<(Text, Refusal)>()
  for done, site in @sites {
    invariant not refusals.is_empty()
      or (parts.size == done and every at, part in parts { @sites[at].gives(part, unit, features) })

    part = site.answer(unit, features) catch refusal {
      refusals.push((site.name(), refusal))
      continue
    }

    parts.push(part)
  }

  if not refusals.is_empty() { fail Refusal.at_sites(refusals) }
  parts
}

fn Tally.is_of_people(self, leaf: Feature) -> Bool {
  @sites.any(site => site.counts.is_in_unit(site.own_leaf(leaf, :people), :people))
}

// It's enough that one site counted the phrase.
fn Tally.objection_to(self, leaf: Feature, unit: Unit) -> Refusal? {
  objections = @sites.filter_map(site => site.counts.objection_to(site.own_leaf(leaf, unit), unit))
  if objections.size < @sites.size { return none }
  objections.first_where(it => it is :wrong_unit(_)) else try objections.first()
}

fn Addend.own_leaf(self, leaf: Feature, unit: Unit) -> Feature {
  @section.in_own_terms([leaf], unit)[0]
}

fn Addend.has_counted(self, features: [Feature], unit: Unit) -> Bool {
  @counts.has_counted(@section.in_own_terms(features, unit), unit)
}

spec fn Addend.gives(self, part: Part, unit: Unit, features: [Feature]) -> Bool {
  range = part.range else return false
  part.site == @name()
    and if part.size is none {
      every population: List<Member> {
        if @counts.census(unit).allows(population) {
          covers(range, @true_count(unit, features, population))
        }
      }
    } else {
      unit == :people and part.size == @counts.size and part.is_estimate
    }
}

fn Addend.answer(self, unit: Unit, features: [Feature]) -> Part fails Refusal {
  claim if succeeds { @gives(result, unit, features) }

  answer = @counts.part_of(unit, @section.in_own_terms(features, unit))
  Part {
    site: @name(),
    range: answer.range(),
    is_estimate: answer.is_estimate(),
    is_silent: not answer.range().is_exact() and not @has_counted(features, unit),
    size: answer.size,
    households: answer.households,
  }
}
