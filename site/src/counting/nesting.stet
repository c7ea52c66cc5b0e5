// How groups are related by their meaning alone, whatever the counts are.
import ./group { Clue, Group, Member, is_in, matches }

// Whether everyone in `part` has to be in `whole`.
pub fn is_within(part: Group, whole: Group) -> Bool {
  claim if result {
    every member: Member { not is_in(member, part) or is_in(member, whole) }
  }

  claim if part == whole { result }

  is_within_given(part, whole, [])
}

pub fn is_same(a: Group, b: Group) -> Bool { is_within(a, b) and is_within(b, a) }

// Whether nobody could be in the group, as with children who are over sixty.
pub fn is_empty(group: Group) -> Bool { is_within(group, :outside(:everyone)) }

fn is_within_given(part: Group, whole: Group, clues: [Clue]) -> Bool {
  claim every member: Member {
    if result and matches(member, clues) and is_in(member, part) { is_in(member, whole) }
  }

  claim if part == whole { result }

  open = match (part.verdict(clues), whole.verdict(clues)) {
    (:no, _) | (_, :yes) => return true
    (:yes, :no) => return false
    (:unknown, _) => part.open_thresholds(clues)
    (_, :unknown) => whole.open_thresholds(clues)
  }

  is_within_given(part, whole, clues + [Clue { threshold: open[0], is_reached: true }])
    and is_within_given(part, whole, clues + [Clue { threshold: open[0], is_reached: false }])
}
