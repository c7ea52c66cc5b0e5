// Picks two groups, and shows why the number in either of them is a range.
import ../assessment/answers { Refusal }
import ../assessment/cohorts { relation }
import ../assessment/either { Either, Overlap, ask_either }
import ../assessment/outline { Row }
import ../assessment/sentences { basis_of, explain_refusal }
import ../assessment/workings { explain_answer }
import ../draft
import ../selection
import ./circles { circles_for }
import ./tints { contrasting_tints }

type Outcome = answered(Either) | refused(Refusal)

pub view Asking() {
  var first_id: Text? = none
  var second_id: Text? = none
  live choices = selection.site.choices()
  live first = chosen(@choices, @first_id, @choices)
  live second = chosen(@choices, @second_id, likely_partners(@choices, @first))
  live outcome = outcome_of(@first, @second)

  fn insert() {
    draft.catch_up()
    if @outcome is some(:answered(either)) { draft.add_to_site(selection.site, either.sentence) }
  }

  (some(a), some(b), some(reply)) = (@first, @second, @outcome) else return
  tints = contrasting_tints(a, b)

  <div class="asking">
    <div class="question">
      "How many are in either"
      <Choice
        label="First group"
        choices={@choices}
        row={a}
        tint={tints.0}
        on.pick={@first_id = value}
      />
      "or"
      <Choice
        label="Second group"
        choices={@choices}
        row={b}
        tint={tints.1}
        on.pick={@second_id = value}
      />
    </div>
    match reply {
      :refused(:unreadable) => <p class="refusal">
        "These two can't be put clearly in one sentence."
      </p>
      :refused(refusal) => <p class="refusal">{explain_refusal(refusal)}</p>
      :answered(either) => <Answered either={either} tints={tints} on.insert={insert()}/>
    }
  </div>
}

// A group that was picked may since have been edited out of the report.
fn chosen(choices: [Row], id: Str?, defaults: [Row]) -> Row? {
  choices.first_where(row => row.cohort.id == id) else try defaults.first()
}

// A stated group that may overlap the first makes the most telling question.
fn likely_partners(choices: [Row], first: Row?) -> List<Row> {
  cohort = (first else return []).cohort
  census = selection.site.shape(cohort.unit)
  choices.filter(row => row.cohort.id != cohort.id).sorted_by(row => {
    is_settled = relation(census, cohort.group, row.cohort.group) != :may_overlap
    (row.cohort.unit != cohort.unit, is_settled, row.kind != :part)
  })
}

fn outcome_of(first: Row?, second: Row?) -> Outcome? {
  either = ask_either(selection.site, (try first).cohort, (try second).cohort) catch refusal {
    return Outcome.refused(refusal)
  }

  Outcome.answered(either)
}

view Choice(label: Str, choices: List<Row>, row: Row, tint: Int, on.pick: Text) {
  <select class="tint-{tint}" aria-label={label} value={row.cohort.id} on.change={on.pick(value)}>
    for choice in choices key choice.cohort.id {
      <option value={choice.cohort.id}>{choice.cohort.name()}</option>
    }
  </select>
}

view Answered(either: Either, tints: (Int, Int), on.insert) {
  live is_inserted = draft.site_says(selection.site, either.sentence)

  answer = either.answer

  <div class="answer">
    for at, overlap in either.extremes key at {
      title = if answer.range().is_exact() {
        "In either"
      } else if at == 0 {
        "Fewest"
      } else {
        "Most"
      }
      <Venn overlap={overlap} title={title} tints={tints}/>
    }
    if either.extremes.is_empty() {
      <div class="working">
        for at, line in explain_answer(selection.site.counts, answer) key at {
          <p>{line}</p>
        }
      </div>
    }
    <div class="result">
      <strong class="range">{answer.range().in_figures()}</strong>
      <span class="unit">
        {answer.unit.name} if answer.is_estimate() {
          " " <span class="badge warning">"estimate"</span>
        }
      </span>
      if basis_of(answer).strip_prefix(", ") is some(basis) { <small>{basis}</small> }
      <button disabled={@is_inserted} on.click={on.insert()}>
        if @is_inserted { "In the report" } else { "Add to the report" }
      </button>
    </div>
  </div>
}

view Venn(overlap: Overlap, title: Str, tints: (Int, Int)) {
  (a, b) = circles_for(overlap, 50.0)
  shared = if overlap.both == 0 { "none" } else { overlap.both.with_commas() }

  <figure>
    <svg viewBox="-102 -52 204 104" aria-hidden="true">
      <circle class="tint-{tints.0}" cx={a.x} cy="0" r={a.radius}/>
      <circle class="tint-{tints.1}" cx={b.x} cy="0" r={b.radius}/>
      <RegionCount count={overlap.only_first} from={a.left()} to={b.left()}/>
      <RegionCount count={overlap.both} from={b.left()} to={a.right()}/>
      <RegionCount count={overlap.only_second} from={a.right()} to={b.right()}/>
    </svg>
    <figcaption>
      <b>"{title}: {overlap.in_either().with_commas()}"</b>", with {shared} in both"
    </figcaption>
  </figure>
}

const digit_width = 6.5

view RegionCount(count: Int, from: F64, to: F64) {
  figures = count.with_commas()

  if count > 0 and to - from > F64(figures.size) * digit_width {
    <text x={(from + to) / 2.0} y="4">{figures}</text>
  }
}
