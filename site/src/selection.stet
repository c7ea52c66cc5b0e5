// Which site and which group are being looked at. Both follow the caret.
import ./draft

var chosen_site = 0
pub var picked_id: Text? = none
var id_at_caret: Text? = none
pub live group_id = if @picked_id is none { @id_at_caret } else { @picked_id }

pub live site_number = min(@chosen_site, draft.sites.size - 1)
pub live site = draft.sites[@site_number]
pub live row = @site.rows.first_where(row => row.cohort.id == @group_id)

pub fn choose_site(number: Int) {
  @chosen_site = number
  @picked_id = none
  @id_at_caret = none
}

pub fn choose_group(id: Str) { @picked_id = id }

task follow_caret {
  restart on draft.caret, draft.assessed_text

  caret = draft.caret else return
  if draft.text != draft.assessed_text { return }
  @chosen_site = draft.sites.find_last_where(site => site.section.span.start <= caret) else 0
  @picked_id = none
  @id_at_caret = @site.row_at(caret)?.cohort.id
}
