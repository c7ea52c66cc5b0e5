// Tells which lines are the items of a list, and which line each of those is under.
import ../doubts/doubts { Doubt }
import ../labels/captions { Caption }
import ../mentions/uncounted { Uncounted }
import ../words/tokens { Token, bullet_size }
import ./antecedents { Antecedent }

pub type Ending = colon | stop | open

// How a sentence is set out. `indent` is none unless it starts a line.
pub data Layout {
  indent: Int? = none,
  has_bullet: Bool = false,
  follows_gap: Bool = false,
  ending: Ending = :stop,
  is_labelled: Bool = false,
}

pub fn layout_of(text: Str, sentence: [Token]) -> Layout {
  ending: Ending = match sentence.last()?.word {
    some(":") => :colon
    some("." | "!") => :stop
    else => :open
  }

  first = sentence[0].span.start
  start = text[..first].find_last('\n').map(at => at + 1) else 0
  bullet = bullet_size(text[start..])
  if start + bullet > first or not text[start + bullet..first].is_blank() {
    return Layout { ending }
  }

  above = text[..max(start - 1, 0)].cut_last('\n').1
  Layout {
    indent: text.bytes[start..].find_where(it => it is not ' ' | '\t'),
    has_bullet: bullet > 0,
    follows_gap: above?.is_blank() else false,
    ending,
  }
}

// What a line ended with, of which the items under it are parts.
pub type Topic = title | counted(Antecedent) | uncounted(Uncounted)

// What a line's last sentence hands down to the lines under it.
pub data Handover {
  topic: Topic = :title,
  sites: List<Text> = [],  // Those that it names.
  doubt: Doubt? = none,    // Why its items are left out, as they are under "Ensure that:".
  caption: Caption = Caption {},
}

data Line { layout: Layout, handover: Handover = Handover {} }

// The latest line, after those that it's under.
pub type Lines { open: List<Line> = [] }

pub fn Lines.new() -> Lines { Lines {} }

// What a sentence takes from the lines above it. The topic is that of the line that it's an item
// of, or else of the line whose list has just ended. Only a line's first sentence has one.
pub data Sequel { above: Handover, is_item: Bool }

pub fn Sequel.item_of(self) -> Topic {
  if @is_item { @above.topic } else { :title }
}

// Whether it's an item under some group, and not just under a title.
pub fn Sequel.is_part(self) -> Bool { @is_item and @above.topic is not :title }

pub fn Lines.enter(edit self, layout: Layout) -> Sequel {
  if layout.indent is none and edit @open.last() is some(line) {
    line.layout.ending = layout.ending
    return Sequel { above: @handed_down(:title), is_item: false }
  }

  outer = @line_above(layout)
  topic: Topic = match outer {
    some(at) =>
      @open[..=at].last_where(it => it.handover.topic is not :title)?.handover.topic else :title
    none => if @open.size > 1 { @open[0].handover.topic } else { :title }
  }

  @open.truncate(outer.map(at => at + 1) else 0)
  @open.push(Line { layout })
  Sequel { above: @handed_down(topic), is_item: outer is not none }
}

// All that the latest line is handed by those that it's under.
fn Lines.handed_down(self, take topic: Topic) -> Handover {
  above = @open[..@open.size - 1]
  Handover {
    topic,
    sites: above.flat_map(it => it.handover.sites),
    doubt: above.filter_map(it => it.handover.doubt).first(),
    caption: above.last()?.handover.caption else Caption {},
  }
}

pub fn Lines.hand_down(edit self, take handover: Handover) {
  @open[@open.size - 1].handover = handover
}

fn Lines.line_above(self, layout: Layout) -> Int? {
  previous = (try @open.last()).layout
  is_sibling = previous.has_bullet and layout.has_bullet and previous.indent == layout.indent
  if previous.ending == :colon and not is_sibling { return @open.size - 1 }

  // Without bullets, a list is a run of lines that have no full stops. The last of several labelled
  // figures may have one.
  is_in_run = not layout.follows_gap
    and not previous.has_bullet
    and previous.ending == :open
    and (layout.ending == :open or (previous.is_labelled and layout.is_labelled))
  @open.find_last_where(it => {
    is_indented = (layout.indent else 0) > (it.layout.indent else 0)
    if it.layout.has_bullet {
      layout.has_bullet and is_indented
    } else {
      it.layout.ending == :colon and (layout.has_bullet or is_indented or is_in_run)
    }
  })
}
