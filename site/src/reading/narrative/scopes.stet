// Tells what each count of a sentence stands under, by the words before it that have no number.
import ../labels/labelling { opens_with_label }
import ../mentions/mentions { Mention, opening_place }
import ../mentions/uncounted { Uncounted, find_uncounted }
import ../phrases/descriptions { Description }
import ../phrases/features { Feature }
import ../words/pieces { Piece }
import ./lines { Topic }
import ./memory { Memory }

pub data Scope {
  uncounted: Uncounted?,  // The group that's been named since the last number, or by its label.
  run_topic: Topic?,      // What its run comes under, if it's a labelled figure that has one.
  place: List<Feature>,   // From an opening such as "In the school".
}

// Goes through one sentence's mentions, in order.
pub type Scopes {
  groups: List<Uncounted>,  // Those of the sentence's that are yet to come.
  carried: Uncounted?,      // From an earlier sentence, until a number comes.
  above: Topic,             // What the sentence is an item of.
  place: List<Feature>,
  topics: List<Topic> = [],  // What each mention so far came after.
}

// `named` are the groups that the sentence names with no count.
pub fn Scopes.new(
  sentence: [Piece],
  mentions: [Mention],
  named: [Uncounted],
  take carried: Uncounted?,
  take above: Topic,
) -> Scopes {
  // A later label is read with its own count, once its run is known.
  groups = named.filter(
    group => not mentions.any(it => it.run is not none and it.worded_label() == group.span)
  )
  Scopes { groups, carried, above, place: opening_place(sentence) }
}

// The scope of the next mention. `memory` has all of the numbers before it.
pub fn Scopes.next(edit self, sentence: [Piece], mentions: [Mention], memory: Memory) -> Scope {
  at = @topics.size
  mention = mentions[at]
  uncounted = @take_group(mentions[at..])
  @topics.push(
    if uncounted is some(group) { :uncounted(group) } else { memory.topic_before(mention) }
  )
  topic: Topic = match mention.run {
    none => return Scope { uncounted, run_topic: none, place: copy @place }
    some(:from(clause)) => @topics[mentions.partition_point(it => it.clause < clause)]
    some(:own_sentence) => @above
  }

  @place = place_of_label(sentence, mentions, mention)
  Scope {
    uncounted: group_under(topic, group_of_label(sentence, mentions[at..])),
    run_topic: topic,
    place: @place,
  }
}

// The group that's named just before the first of the mentions. It's no later mention's.
fn Scopes.take_group(edit self, mentions: [Mention]) -> Uncounted? {
  var found = @carried.take()
  if @groups.last_where(it => it.span.end <= mentions[0].span.start) is some(group)
      and not group.rules_out_any(mentions) {
    found = group
  }

  @groups.retain(it => it.span.start >= mentions[0].span.end)
  found
}

// The group that's named after the sentence's last number.
pub fn Scopes.closing_group(self) -> Uncounted? { @groups.last() }

// The group that's carried to the next sentence. A "them" there may mean the closing group or the
// last count, so who they are can't be told.
pub fn Scopes.carried_on(self) -> Uncounted? {
  Uncounted { span: (@groups.last() else return @carried).span, description: none }
}

// The whole of a count in a run. That's its label's group, within whatever the run comes under.
fn group_under(topic: Topic, label: Uncounted?) -> Uncounted? {
  group = label else return if topic is :uncounted(whole) { whole } else { none }
  (unit, features) = match topic {
    :counted(whole) => (whole.unit, whole.just_named())
    :uncounted(whole) =>
      (whole.description.map(it => it.unit else :people), whole.description?.features() else [])
    :title => return group
  }

  description = if unit is some(outer)
      and group.description is some(it)
      and (it.unit else outer) == outer {
    some(Description { ..it, unit: outer, subject: features + it.subject })
  } else {
    none
  }

  Uncounted { ..group, description }
}

// Where a labelled count is. The place of "In tents: 40, men: 80" is only the first label's.
fn place_of_label(sentence: [Piece], mentions: [Mention], mention: Mention) -> List<Feature> {
  is_first_label = opens_with_label(sentence)
    or mentions.any(it => it.worded_label()?.start == sentence[0].span.start)
  (if is_first_label { [] } else { opening_place(sentence) })
    + opening_place(from_label(sentence, mention))
}

// The group that's named by the worded label of the first of the mentions.
fn group_of_label(sentence: [Piece], mentions: [Mention]) -> Uncounted? {
  find_uncounted(from_label(sentence, mentions[0]))
    .first_where(it => it.span == mentions[0].worded_label() and not it.rules_out_any(mentions))
}

// A worded label and its count, as a sentence of their own. It's empty if there's no such label.
fn from_label(sentence: [Piece], mention: Mention) -> List<Piece> {
  label = mention.worded_label() else return []
  sentence.filter(it => label.start <= it.span.start < mention.span.end)
}
