// Reports that are wrapped, or that set their counts out on lines.
import ../../testing/reports { brief, notes_on, rows_of, total }

test "the lines under a colon are its parts" {
  expect rows_of("{total} 40 people were injured:\n- 25 men\n- 15 women")
    == rows_of("{total} 40 people were injured: 25 men and 15 women.")
}

test "a line that's wrapped before a number goes on" {
  expect rows_of("{total} Of the 230 children,\n60 were ill.").has("children > ill 60")
}

test "a label in lower case starts a line of its own" {
  expect rows_of("420 people\nchildren: 230\nwomen: 100")
    == rows_of("420 people, 230 children, 100 women")
}

test "an answer after a bullet is checked, and isn't evidence" {
  expect notes_on("{total} 230 were children.\n- It follows that 100 were adults.")
    == ["It follows that 190 were adults."]
}

const passage =
  "{brief} 40 people were injured, including 25 men and 15 women. Of the 230 children, "
    + "12 were ill (3 girls). We treated 9 women in Block A on 3 May. 8 people fled: 5 boys and 3 men."

test "a report means the same wherever it's wrapped" (first: u8, second: u8) {
  var words = passage.split(' ').list().map(word => "{word} ")
  for at in [first, second].map(it => it % words.size) {
    // A line that ends in a whole phrase may be a title, if a capital or a figure comes next.
    if words[at] == "Block " { continue }
    words[at] = "{words[at].trim()}\n"
  }

  wrapped = words.join("")
  expect (wrapped, rows_of(wrapped), notes_on(wrapped)) == (wrapped, rows_of(passage), [])
}

test "a list means the same on lines as it does in a sentence" {
  lead = each("40 people were injured", "Many people were injured", "Injured", "Findings")
  items: List<Text> =
    each(["25 men", "15 women"], ["9 were boys", "12 needed surgery", "3 were women"])
  bullet = each("", "- ", "  * ", "• ", "1. ", "2) ")
  after = each("", "90 people had no shelter.")
  lines = "{total}\n{lead}:{each("\n", "\n\n")}{items.map(it => "{bullet}{it}\n").join("")}{after}"
  inline = "{total} {lead}: {items.join(", ")}. {after}"
  expect (lines, rows_of(lines), notes_on(lines)) == (lines, rows_of(inline), notes_on(inline))
}

test "a list ends at its last item, and an indented item is a part of the one above" {
  lines = "Findings:\n- {total}\n- 40 were injured\n  - 25 men\n  - 15 women\n- 12 people fled\n\nHouseholds:\n30 had no latrine"
  inline =
    "{total} 40 were injured: 25 men and 15 women. 12 people fled. 30 households had no latrine."
  expect rows_of(lines) == rows_of(inline)
  expect notes_on("40 were injured:\n- 25 men\n- 15 women\n30 of them fled.") == []
  expect notes_on("We interviewed 30 women, who told us:\n- 90 people had no shelter") == []
  expect notes_on("Children:\n- 120 girls\n- 12 boys were ill") == []
  expect notes_on("Needs of children:\n- 30 children were ill") == []
  expect notes_on("420 people in Kalma:\n- 80 households\n- 230 children") == []
}
