// Tells which lines are the items of a list, and which line each of those is under.
import ./antecedents { Antecedent }
import ./captions { Caption }
import ./doubts { Doubt }
import ./tokens { Token, bullet_size }
import ./uncounted { Uncounted }

pub type Ending = colon | stop | open

// How a sentence is set out. `indent` is none unless it starts a line.
pub data Layout {
  indent: Int? = none,
  has_bullet: Bool = false,
  follows_gap: Bool = false,
  ending: Ending = :stop,
  is_labelled: Bool = false,
}

pub fn layout_of(text: Str, sentence: [Token]) -> Layout {
  ending: Ending = match sentence.last()?.word {
    some(":") => :colon
    some("." | "!") => :stop
    else => :open
  }

  first = sentence[0].span.start
  start = text[..first].find_last('\n').map(at => at + 1) else 0
  bullet = bullet_size(text[start..])
  if start + bullet > first or not text[start + bullet..first].is_blank() {
    return Layout { ending }
  }

  above = text[..max(start - 1, 0)].cut_last('\n').1
  Layout {
    indent: text.bytes[start..].find_where(it => it is not ' ' | '\t'),
    has_bullet: bullet > 0,
    follows_gap: above?.is_blank() else false,
    ending,
  }
}

// What a line ended with, of which the items under it are parts.
pub type Topic = title | counted(Antecedent) | uncounted(Uncounted)

// `sites` are those that its last sentence names, and `doubt` is why its items are left out.
data Line {
  layout: Layout,
  topic: Topic = :title,
  sites: List<Text> = [],
  doubt: Doubt? = none,
  caption: Caption = Caption {},
}

// The latest line, after those that it's under.
pub type Lines { open: List<Line> = [] }

pub fn Lines.new() -> Lines { Lines {} }

// What the sentence carries on from. That's the line that it's an item of, or else the line whose
// list has just ended.
pub data Sequel { topic: Topic = :title, is_item: Bool = false }

pub fn Lines.enter(edit self, layout: Layout) -> Sequel {
  if layout.indent is none and edit @open.last() is some(line) {
    line.layout.ending = layout.ending
    return Sequel {}
  }

  outer = @line_above(layout)
  sequel = if outer is some(at) {
    Sequel {
      topic: @open[..at + 1].last_where(it => it.topic is not :title)?.topic else :title,
      is_item: true,
    }
  } else {
    Sequel { topic: if @open.size > 1 { @open[0].topic } else { :title } }
  }

  @open.truncate(outer.map(at => at + 1) else 0)
  @open.push(Line { layout })
  sequel
}

pub fn Lines.set_topic(edit self, topic: Topic) { @open[@open.size - 1].topic = topic }

pub fn Lines.set_sites(edit self, sites: [Text]) { @open[@open.size - 1].sites = sites }

// The sites that are named by the latest sentence, or by a line that it's an item of.
pub fn Lines.sites(self) -> List<Text> { @open.flat_map(it => it.sites) }

pub fn Lines.set_doubt(edit self, doubt: Doubt?) { @open[@open.size - 1].doubt = doubt }

// Why the latest line is left out, as it is under "Ensure that:".
pub fn Lines.doubt(self) -> Doubt? { @open[..@open.size - 1].filter_map(it => it.doubt).first() }

pub fn Lines.set_caption(edit self, caption: Caption) { @open[@open.size - 1].caption = caption }

// What the labels over the latest line come to.
pub fn Lines.caption(self) -> Caption { @open[..@open.size - 1].last()?.caption else Caption {} }

fn Lines.line_above(self, layout: Layout) -> Int? {
  previous = (try @open.last()).layout
  is_sibling = previous.has_bullet and layout.has_bullet and previous.indent == layout.indent
  if previous.ending == :colon and not is_sibling { return @open.size - 1 }

  // Without bullets, a list is a run of lines that have no full stops. The last of several labelled
  // figures may have one.
  is_in_run = not layout.follows_gap
    and not previous.has_bullet
    and previous.ending == :open
    and (layout.ending == :open or (previous.is_labelled and layout.is_labelled))
  @open.find_last_where(it => {
    is_indented = (layout.indent else 0) > (it.layout.indent else 0)
    if it.layout.has_bullet {
      layout.has_bullet and is_indented
    } else {
      it.layout.ending == :colon and (layout.has_bullet or is_indented or is_in_run)
    }
  })
}
