// The sentences that the page writes into a report, and what it says when it can't.
import ../reading/questions/questions { Given, by_site_sizes }
import ./answers { Answer, Refusal }

pub fn answer_sentence(answer: Answer, wording: Str) -> Text {
  claim if answer.is_estimate() { result.starts_with("It follows that an estimated ") }
  claim if not answer.is_estimate() {
    result.starts_with("It follows that {answer.range().in_words()} ")
  }

  opening = if answer.is_estimate() { "It follows that an estimated " } else { "It follows that " }
  opening + "{amount_in_words(answer)} {agree(wording, answer)}{basis_of(answer)}."
}

// Says which household size was used, if any was.
pub fn basis_of(answer: Answer) -> Text {
  if answer.size is some(size) { return ", at {size.in_words()}" }
  if answer.is_by_site_sizes() { by_site_sizes } else { "" }
}

fn amount_in_words(answer: Answer) -> Text {
  range = answer.range()
  if range.is_exact() or not answer.is_estimate() { return range.in_words() }
  range.spelled_out()
}

// Whether an answer that's in the report still says what the counts do.
pub fn is_current(given: Given, answer: Answer) -> Bool {
  // An estimate that has lost its label doesn't.
  claim if result and answer.size is not none { given.amount.is_rough }

  given.amount.quantity == :count(answer.range())
    and given.amount.is_rough == answer.is_estimate()
    and given.size == answer.size
    and given.is_by_site_sizes == answer.is_by_site_sizes()
}

const singulars: List<(Text, Text)> = [
  ("people were ", "person was "), ("people ", "person "), ("households were ", "household was "),
  ("households ", "household "), ("children were ", "child was "), ("children ", "child "),
  ("were ", "was "),
]

// Makes the wording singular after a 1, and plural again after anything else.
fn agree(wording: Str, answer: Answer) -> Text {
  is_one = (answer.range().high else answer.range().low) == 1
  for (plural, singular) in singulars {
    (from, to) = if is_one { (plural[..], singular[..]) } else { (singular[..], plural[..]) }
    if wording.strip_prefix(from) is some(rest) { return "{to}{rest}" }
  }

  wording
}

const how_to_list = "Give each group its own verb, and join them with only “or” or only “and”, as "
  + "in “How many people were children, were ill or had no shelter?”"

pub fn explain_refusal(refusal: Refusal) -> Text {
  match refusal {
    :unreadable => "Name the groups, as in “How many people were children or had no shelter?”"
    :unclear_list => "This list can be read in more than one way. {how_to_list}"
    :never_counted(words) if words.contains(" or ") or words.contains(" and ") =>
      "Nothing in the report says how many {words}. Are those several groups? {how_to_list}"
    :never_counted(words) => "Nothing in the report says how many {words}."
    :wrong_unit(words) =>
      "“{words}” was counted in the other unit. Ask how many people “lived in households that…”"
    :needs_household_size => "This mixes people with households. State one household size first, as in “The average household size was 5.”"
    :estimate_too_large =>
      "At the stated size, those households would hold more people than were counted."
    :disputed => "The answer would rest on counts that clash. Settle those first."
    :nothing_added => "Nothing is added while two sites have the same name."
    :names_site(site) => "A question in the summary is about all of the sites. To ask about {site}, write it under that heading."
    :at_sites(refusals) => refusals.map(((site, it)) => explain_at(site, it)).join(" ")
  }
}

fn explain_at(site: Str, refusal: Refusal) -> Text {
  match refusal {
    :needs_household_size =>
      "{site} needs a household size of its own, to turn its households into people."
    :estimate_too_large =>
      "At its stated size, the households of {site} would hold more people than it counted."
    else => "The part from {site} would rest on counts that clash."
  }
}
