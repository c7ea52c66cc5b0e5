// The numbers of a section so far, and the ways in which a later count looks back at them.
import ../../counting/nesting { is_empty, is_same, is_within }
import ../../counting/units { Unit }
import ../doubts/doubts { Doubt }
import ../mentions/mentions { Mention }
import ../phrases/features { Feature, all_of, group_of, says_where, telling }
import ../words/amounts { Amount }
import ./antecedents { Antecedent }
import ./lines { Topic }

// `sentence_start` is the position in `earlier` at which this sentence began.
pub type Memory { pub readonly earlier: List<Antecedent> = [], sentence_start: Int = 0 }

pub fn Memory.new() -> Memory { Memory {} }

pub fn Memory.add(edit self, take latest: Antecedent) { @earlier.push(latest) }

pub fn Memory.start_sentence(edit self) { @sentence_start = @earlier.size }

// The lines under a colon, and "The rest were women", go on with the sentence before them.
pub fn Memory.in_sentence(self) -> [Antecedent] { @earlier[@sentence_start..] }

pub fn Memory.latest(self, size: Int) -> [Antecedent] { @earlier[@earlier.size - size..] }

// What the mention would be a part of, if it came after a colon.
pub fn Memory.topic_before(self, mention: Mention) -> Topic {
  :counted(@in_sentence().last_where(it => mention.is_aside or not it.is_aside) else return :title)
}

pub fn Memory.follows_left_out(self) -> Bool { @earlier.last()?.is_left_out else false }

// In "200 people live in the school, of whom 80 are boys, and another 150 live in tents", the boys
// are an aside, and the 150 are apart from the school.
pub fn Memory.pass_over_parts_of_place(edit self, mention: Mention) {
  :count(amount, description) = mention.sense else return
  ends_list = mention.follows_comma or mention.joint is :start | :semicolon
  if not amount.is_further or not ends_list or description.pointer is not none { return }

  at = @earlier.find_last_where(it => not it.is_aside and says_where(it.own_features())) else return
  whole = @earlier[at].features()
  is_left = says_where(description.features())
    and not @earlier[at].is_frame
    and whole.any(it => it.place?.is_building else false)
    and @earlier[at + 1..].all(it => it.is_aside or it.parent == whole)
  if is_left {
    for part in at + 1..@earlier.size { @earlier[part].is_aside = true }
  }
}

// The count that a bare one is a part of, if any. This goes by the words, and never the numbers.
pub fn Memory.broken_down_by(self, mention: Mention, later: [Mention]) -> Antecedent? {
  if mention.form != :bare { return none }
  whole = try @in_sentence().last_where(it => not it.is_aside and not it.is_part)
  if whole.is_left_out and whole.has_verb() { return whole }
  if whole.unit is none or not whole.has_verb() or whole.rules_out(mention) { return none }

  // A list goes on until its "and".
  if whole.is_item and whole.joint != :conjunction { return none }

  // The men show that "110 were women, 30 elderly and 80 men" is all one list.
  others = later[..later.find_where(it => it.form != :bare and not it.is_aside) else later.size]
  is_one_list = whole.subject.is_empty() and others.any(it => whole.rules_out(it))
  if is_one_list { none } else { whole }
}

// After "40 were ill: 25 men and 9 women", "them" means the 40.
pub fn Memory.whole_of_list(self, last: Antecedent) -> read Antecedent? {
  if not last.continues_list or last.has_verb() { return none }
  whole = try @earlier.last_where(it => not it.is_aside and (it.has_verb() or not it.is_listed))
  if whole.has_verb() and whole.features() == last.parent { whole } else { none }
}

// The lists that a count with these features went back to, as "30 of them" does after "25 men and
// 15 women were injured".
pub fn Memory.lists_behind(self, features: [Feature]) -> List<List<Feature>> {
  @earlier
    .filter(it => it.together?.subject.any(feature => not feature.parts.is_empty()) else false)
    .map(it => telling(it.with_its_list()))
    .filter(list => list.all(feature => features.has(feature)))
}

// "The children" are the ones counted in this sentence, or else all of them if they've been
// counted, or else the last that were.
pub fn Memory.recall(self, subject: [Feature], unit: Unit) -> List<Feature> {
  @recall_from(@sentence_start, subject, unit)
}

// A question is a sentence of its own, and has no counts.
pub fn Memory.recall_in_question(self, subject: [Feature], unit: Unit) -> List<Feature> {
  @recall_from(@earlier.size, subject, unit)
}

fn Memory.recall_from(self, sentence_start: Int, subject: [Feature], unit: Unit) -> List<Feature> {
  if subject.is_empty() { return subject }
  named = group_of(subject)
  var found: List<Feature>? = none
  for at, it in @earlier {
    if it.unit != unit { continue }
    meant = it.known_as(named) else continue
    has_them_all = found is some(features) and is_same(group_of(features), named)
    if at >= sentence_start or not has_them_all { found = meant }
  }

  found else subject
}

// "7 of the injured were adults" can't be about the injured children who were counted before.
pub fn is_too_narrow(recalled: [Feature], named: [Feature], said: [List<Feature>]) -> Bool {
  recalled != named
    and said.any(it => is_empty(group_of(recalled + it)) and not is_empty(group_of(named + it)))
}

// What "another 40" and "the rest" leave out: the last count, and those that stand beside it.
pub fn Memory.all_but_the_last(self, within: [Feature], amount: Amount) -> List<Feature> {
  last = @earlier.last_where(it => {
    not it.is_aside and (not it.is_part or is_within(group_of(within), group_of(it.parent)))
  }) else fail Doubt.no_antecedent

  start = if amount.quantity is :all { @start_of_sort(last) } else { @sentence_start }
  beside = @earlier[start..].filter(it => {
    it.unit == last.unit
      and it.parent == last.parent
      and (it.subject == last.subject or it.predicate == last.predicate)
      and not is_within(group_of(within), group_of(it.features()))
  })

  if beside.is_empty() { fail Doubt.no_antecedent }
  beside.map(
    it => all_of(telling(it.features()).filter(feature => not within.has(feature))).negated()
  )
}

// "The rest" also leave out the counts of the sentences before, as far back as those are of one
// sort: all by age and sex, or all by something else.
fn Memory.start_of_sort(self, last: Antecedent) -> Int {
  before = @earlier[..@sentence_start].find_last_where(it => {
    it.parent == last.parent
      and not it.is_left_out
      and (it.unit != last.unit or it.features() == it.parent or it.is_inborn() != last.is_inborn())
  })

  before.map(at => at + 1) else 0
}
