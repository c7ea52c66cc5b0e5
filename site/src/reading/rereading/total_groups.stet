// A report that opens "The camp hosts 3,400 IDPs" has given the site's total, unless it counts
// others beside them. Everyone is then an IDP, so saying so of anyone adds nothing.
import ../../counting/group { Group }
import ../../counting/nesting { is_empty, is_within }
import ../../counting/units { Unit }
import ../phrases/descriptions { Description }
import ../phrases/features { Feature, all_of, group_of }
import ../statements { Statement }
import ./whole_site { adds_to, is_elsewhere_than, site_of }

pub type Status = displaced | idp | refugee | returnee

table status_on(axis: Str) -> Status? {
  "be displaced"                    => :displaced
  "role idps" or "be idp" or "be internally displaced" => :idp
  "role refugees" or "be refugee"   => :refugee
  "role returnees" or "be returnee" => :returnee
  else                              => none
}

// Says that all of the site's people, or all of its households, have this status.
pub data TotalGroup { unit: Unit, status: Status }

// The site's very first count may be a total. Once it's `known` to be, so may the first count in
// the other unit, if that's of the same group.
pub fn next_total_group(statements: [Statement], known: [TotalGroup]) -> TotalGroup? {
  first = try statements.first_where(it => known.all(total => total.unit != it.unit))
  total = TotalGroup { unit: first.unit, status: try first.named_as }
  :count(range) = first.amount.quantity else return none
  if range.high == 0 or not known.all(it => it.is_same_as(total.status, total.unit)) { return none }

  // Kalma is the whole site in "3,400 IDPs live in Kalma", just as it would be for people.
  site = site_of(statements.map(it => Statement {
    ..it,
    features: it.features.filter(feature => status_of(feature) is none),
  }))

  [feature] =
    first.features.filter(it => site.map(place => adds_to(it, place)) else true) else return none
  if status_of(feature) != total.status { return none }

  // Those surveyed will be a part of it, unless it was surveyed too.
  has_plain_total = statements.any(it => {
    it.unit == total.unit
      and it.features.is_empty()
      and it.amount.quantity is :count(_)
      and (it.survey is none or first.survey is not none)
  })

  has_others = statements.any(it => total.is_ruled_out_by(it) or is_elsewhere_than(it, first))
  if has_plain_total or has_others { none } else { total }
}

fn status_of(feature: Feature) -> Status? {
  if feature.group is :reaching(threshold) { status_on(threshold.axis) } else { none }
}

pub fn status_among(features: [Feature]) -> Status? {
  features.filter_map(it => status_of(it)).first()
}

// Whether those of `unit` who have this status are the same group. The households of IDPs are
// displaced ones.
fn TotalGroup.is_same_as(self, status: Status, unit: Unit) -> Bool {
  status == @status
    or (unit != @unit and @status is :idp | :displaced and status is :idp | :displaced)
}

// Whether the statement counts hosts, or others with such a status, and not as a part of the group.
fn TotalGroup.is_ruled_out_by(self, statement: Statement) -> Bool {
  group = group_of(statement.features)
  if statement.unit == @unit {
    // "60% were displaced" and "20 weren't displaced" both leave some who are outside it.
    is_share = statement.amount.quantity is :share(_) and statement.whole.is_empty()
    if statement.features.any(it => status_of(it) == @status) {
      return is_share and statement.features.size == 1
    }

    if statement.amount.quantity is not :all and is_empty(@taken_for_all(group)) {
      return not is_empty(group)
    }
  }

  all_of(statement.features).leaves().any(it => is_host(it))
    or group.axes()
      .filter_map(axis => status_on(axis))
      .any(it => not @is_same_as(it, statement.unit))
}

// Those who "lived with host families" aren't hosts.
fn is_host(feature: Feature) -> Bool {
  words = feature.affirmed.lower_ascii().replace("-", " ").split_text(" ").map(it => Text(it))
  words.any(it => it is "host" | "hosts")
    and words[0] == "were"
    and not words.any(it => it is "with" | "by" | "among")
}

// The same group, where everyone has the status.
fn TotalGroup.taken_for_all(self, group: Group) -> Group {
  match group {
    :everyone => :everyone
    :reaching(threshold) => if status_on(threshold.axis) == @status { :everyone } else { group }
    :outside(other) => :outside(@taken_for_all(other))
    :both(a, b) => :both(@taken_for_all(a), @taken_for_all(b))
    :either(a, b) => :either(@taken_for_all(a), @taken_for_all(b))
  }
}

// What a feature of `unit` comes to at the site.
pub fn TotalGroup.restate(self, feature: Feature, unit: Unit) -> Feature {
  parts = feature.parts.map(it => @restate(it, unit))
  if unit == @unit {
    group = @taken_for_all(feature.group)
    return Feature {
      ..feature,
      group: if is_within(:everyone, group) { :everyone } else { group },
      parts,
    }
  }

  // People who were displaced, or lived in displaced households, may be those in all of them.
  if @unit == :people { return feature }
  households = feature.households
    else if status_of(feature) == @status and feature.unit is none {
      feature.group
    } else {
      return Feature { ..feature, parts }
    }

  Feature { ..feature, households: @taken_for_all(households) }
}

// What the features of a count in this unit come to at the site.
pub fn restated(features: [Feature], unit: Unit, totals: [TotalGroup]) -> List<Feature> {
  total = totals.first_where(it => it.unit == unit) else return features
  features.map(it => total.restate(it, unit))
}

// What a question comes to at the site. "How many were displaced?" is in the unit that they were
// counted in.
pub fn restate_question(take question: Description, totals: [TotalGroup]) -> Description {
  for total in totals {
    group = group_of(question.features())
    fits_unit =
      all_of(question.features()).leaves().all(it => (it.unit else total.unit) == total.unit)
    if question.unit is none and fits_unit and total.taken_for_all(group) != group {
      question.unit = total.unit
    }

    unit = question.unit else :people
    question.subject = question.subject.map(it => total.restate(it, unit))
    question.predicate = question.predicate.map(it => total.restate(it, unit))
  }

  question.subject.retain(it => it.group is not :everyone)
  question
}
