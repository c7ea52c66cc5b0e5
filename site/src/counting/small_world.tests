// A world that's small enough to list, against which the counting is checked.
import ./group { Group, Member, Threshold, having }

pub type Basic = everyone | child | under_five | adult | injured | homeless
pub type Shape = just(Basic) | both(Basic, Basic) | either(Basic, Basic) | only(Basic, Basic)

fn aged(level: Int) -> Group { :reaching(Threshold { axis: "age", level }) }

pub fn Basic.group(self) -> Group {
  match self {
    :everyone => :everyone
    :child => :outside(aged(18))
    :under_five => :outside(aged(5))
    :adult => aged(18)
    :injured => having("injured")
    :homeless => :outside(having("shelter"))
  }
}

pub fn Shape.group(self) -> Group {
  match self {
    :just(a) => a.group()
    :both(a, b) => :both(a.group(), b.group())
    :either(a, b) => :either(a.group(), b.group())
    :only(a, b) => :both(a.group(), :outside(b.group()))
  }
}

// One member of each kind that those groups can tell apart.
pub fn all_members() -> List<Member> {
  var members = List<Member>()
  for age in [4, 5, 18] {
    for flags in 0..4 {
      var member = Member {}
      member.levels["age"] = age
      member.levels["injured"] = flags % 2
      member.levels["shelter"] = flags / 2
      members.push(member)
    }
  }

  members
}
