// What the summary takes for granted, and which sections it adds.
import ../assessment/names { in_a_list }
import ../assessment/summary { Summary }

pub view Overview(summary: Summary) {
  <div class="overview">
    if summary.tally is some(tally) {
      <p>
        "Adds "<b>{in_a_list(tally.sites.map(site => site.name()))}</b>
        ". The sites are taken to be separate places, with nobody counted at two."
      </p>
    } else {
      <p class="withholding">"Nothing is added, since two sites have the same name."</p>
    }
    empty = summary.skipped.filter(it => not it.has_counts).map(it => it.name)
    if not empty.is_empty() {
      <p>"Skips "<b>{in_a_list(empty)}</b>", where no count was read."</p>
    }
    counted = summary.skipped.filter(it => it.has_counts).map(it => it.name)
    if not counted.is_empty() {
      <p>
        "Skips "
        <b>{in_a_list(counted)}</b>
        ", whose counts are neither added nor set against the sums."
      </p>
    }
    clashing = summary.sites_that_withhold()
    if not clashing.is_empty() {
      <p class="withholding">
        "Counts clash at "<b>{in_a_list(clashing)}</b>", so the sums that need them are withheld."
      </p>
    }
  </div>
}
