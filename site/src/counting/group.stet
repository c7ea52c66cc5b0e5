// A group is a test that each member of a population passes or fails. A member is a person or a
// household, and has a level on every axis: months on the axis of age, and 0 or 1 on an axis such
// as "has shelter".

pub data Member { levels: Map<Text, Int> = Map() }

pub fn Member.level(self, axis: Str) -> Int { @levels.get(axis) else 0 }

pub data Threshold { axis: Text, level: Int }

pub fn Member.reaches(self, threshold: Threshold) -> Bool {
  @level(threshold.axis) >= threshold.level
}

pub type Group =
  | everyone
  | reaching(Threshold)
  | outside(Group)
  | both(Group, Group)
  | either(Group, Group)

// What a group means. Every claim about a count comes down to this and `head_count`.
pub spec fn is_in(member: Member, group: Group) -> Bool {
  match group {
    :everyone => true
    :reaching(threshold) => member.reaches(threshold)
    :outside(other) => not is_in(member, other)
    :both(a, b) => is_in(member, a) and is_in(member, b)
    :either(a, b) => is_in(member, a) or is_in(member, b)
  }
}

pub spec fn head_count(group: Group, population: [Member]) -> Int {
  population.count(member => is_in(member, group))
}

// Those of whom something is true, such as being injured.
pub fn having(axis: Str) -> Group { :reaching(Threshold { axis, level: 1 }) }

pub fn Group.includes(self, member: Member) -> Bool {
  claim result == is_in(member, self)

  match self {
    :everyone => true
    :reaching(threshold) => member.reaches(threshold)
    :outside(other) => not other.includes(member)
    :both(a, b) => a.includes(member) and b.includes(member)
    :either(a, b) => a.includes(member) or b.includes(member)
  }
}

// One thing that's known of a member.
pub data Clue { threshold: Threshold, is_reached: Bool }

pub spec fn matches(member: Member, clues: [Clue]) -> Bool {
  every clue in clues { member.reaches(clue.threshold) == clue.is_reached }
}

pub type Verdict = yes | no | unknown

// Whether the clues settle that a member is in the group.
pub fn Group.verdict(self, clues: [Clue]) -> Verdict {
  claim every member: Member {
    if matches(member, clues) and result is :yes { is_in(member, self) }
  }

  claim every member: Member {
    if matches(member, clues) and result is :no { not is_in(member, self) }
  }

  match self {
    :everyone => :yes
    :reaching(threshold) => threshold.verdict(clues)
    :outside(other) => match other.verdict(clues) {
      :yes => :no
      :no => :yes
      :unknown => :unknown
    }
    :both(a, b) => match a.verdict(clues) {
      :yes => b.verdict(clues)
      :no => :no
      :unknown => if b.verdict(clues) is :no { :no } else { :unknown }
    }
    :either(a, b) => match a.verdict(clues) {
      :yes => :yes
      :no => b.verdict(clues)
      :unknown => if b.verdict(clues) is :yes { :yes } else { :unknown }
    }
  }
}

// The thresholds in the group that the clues don't settle.
pub fn Group.open_thresholds(self, clues: [Clue]) -> List<Threshold> {
  match self {
    :everyone => []
    :reaching(threshold) => if threshold.verdict(clues) is :unknown { [threshold] } else { [] }
    :outside(other) => other.open_thresholds(clues)
    :both(a, b) | :either(a, b) => a.open_thresholds(clues) + b.open_thresholds(clues)
  }
}

pub fn Group.axes(self) -> List<Text> { @open_thresholds([]).map(threshold => threshold.axis) }

pub fn Group.mentions(self, axis: Str) -> Bool {
  match self {
    :everyone => false
    :reaching(threshold) => threshold.axis == axis
    :outside(other) => other.mentions(axis)
    :both(a, b) | :either(a, b) => a.mentions(axis) or b.mentions(axis)
  }
}

// The same group, where everyone reaches every threshold on the axis, or else nobody reaches any.
pub fn Group.given(self, axis: Str, is_reached: Bool) -> Group {
  match self {
    :reaching(threshold) if threshold.axis == axis => if is_reached {
      :everyone
    } else {
      :outside(:everyone)
    }
    :everyone | :reaching(_) => self
    :outside(other) => :outside(other.given(axis, is_reached))
    :both(a, b) => :both(a.given(axis, is_reached), b.given(axis, is_reached))
    :either(a, b) => :either(a.given(axis, is_reached), b.given(axis, is_reached))
  }
}

fn Threshold.verdict(self, clues: [Clue]) -> Verdict {
  for clue in clues {
    if clue.threshold.axis != @axis { continue }
    if clue.is_reached and clue.threshold.level >= @level { return :yes }
    if not clue.is_reached and clue.threshold.level <= @level { return :no }
  }

  :unknown
}
