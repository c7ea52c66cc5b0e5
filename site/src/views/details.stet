// Where the selected group's figure comes from, and how the group stands to the others.
import ../assessment/cohorts { Relation, relation }
import ../assessment/outline { Row }
import ../assessment/sites { Site }
import ../assessment/workings { explain_measure, explain_parts }
import ./tints { tint }

pub view Details(site: Site, row: Row) {
  <div class="details tint-{tint(row)}">
    <h3>{row.name()}</h3>
    <dl>
      <dt>"Count"</dt>
      <dd>
        for at, line in origin(site, row) key at { <p>{line}</p> }
      </dd>
      for kind in Relation.all {
        names = related(site, row, kind)
        if not names.is_empty() {
          <dt>{heading(kind)}</dt>
          <dd>{names.join(" · ")}</dd>
        }
      }
    </dl>
  </div>
}

table heading(kind: Relation) -> Str {
  :inside      => "Inside"
  :holds       => "Includes"
  :apart       => "Can't overlap"
  :may_overlap => "May overlap"
}

fn origin(site: Site, row: Row) -> List<Text> {
  if site.sum_for(row) is some(sum) { return explain_parts(sum.parts) }
  if row.is_disputed {
    return ["It clashes with other counts, so nothing is worked out from it."]
  }

  census = site.counts.census(row.cohort.unit)
  if row.is_as_stated() and row.stated is some(range) {
    how = if census.has_slack_in(row.cohort.sources) {
      "within a tenth of the rough figure"
    } else {
      "as written"
    }

    return ["{range.in_words()}, {how}"]
  }

  figure = row.figure else return ["It would rest on counts that clash, so it isn't given."]
  lines = explain_measure(census, figure.measure)
  if lines.is_empty() { [figure.measure.range.in_words()] } else { lines }
}

fn related(site: Site, row: Row, kind: Relation) -> List<Text> {
  census = site.shape(row.cohort.unit)
  others = site.rows.filter(it => it.kind == :part and it.cohort.unit == census.unit and it != row)
  others
    .filter(it => relation(census, row.cohort.group, it.cohort.group) == kind)
    .map(it => it.cohort.name())
}
