// Which site and which group are being looked at. Both follow the caret.
import ./draft

var chosen_site = 0
pub var group_id: Text? = none

pub live site_number = min(@chosen_site, draft.sites.size - 1)
pub live site = draft.sites[@site_number]
pub live row = @site.rows.first_where(row => row.cohort.id == @group_id)

pub fn choose_site(number: Int) {
  @chosen_site = number
  @group_id = none
}

pub fn choose_group(id: Str) { @group_id = id }

task follow_caret {
  restart on draft.caret, draft.assessed_text

  caret = draft.caret else return
  if draft.text != draft.assessed_text { return }
  @chosen_site = draft.sites.find_last_where(site => site.section.span.start <= caret) else 0
  @group_id = @site.row_at(caret)?.cohort.id
}
