// Which site and which group are being looked at. Both follow the caret.
import ./assessment/sites { site_at }
import ./draft

var chosen_site = 0
pub var picked_id: Text? = none
var id_at_caret: Text? = none
pub live group_id = if @picked_id is none { @id_at_caret } else { @picked_id }

// A section that the summary skips has no tab, and the summary stands in for it.
pub live site_numbers = List
  .filled_by(draft.sites.size, number => Int(number))
  .filter(number => draft.sites[number].section.role != :skipped)

pub live site_number = shown_for(min(@chosen_site, draft.sites.size - 1))
pub live site = draft.sites[@site_number]
pub live row = @site.rows.first_where(row => row.cohort.id == @group_id)

fn shown_for(number: Int) -> Int {
  if @site_numbers.has(number) { return number }
  draft.sites.find_where(site => site.summary is not none) else panic("nothing skipped it")
}

pub fn choose_site(number: Int) {
  @chosen_site = number
  @picked_id = none
  @id_at_caret = none
}

pub fn choose_group(id: Str) { @picked_id = id }

task follow_caret {
  restart on draft.caret, draft.assessed_text

  caret = draft.caret else return
  if draft.text != draft.assessed_text { return }
  @chosen_site = site_at(draft.sites, caret)
  @picked_id = none
  @id_at_caret = @site.row_at(caret)?.cohort.id
}
