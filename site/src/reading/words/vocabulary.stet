// The words that the reader knows. Any other word can still name a group, but nothing is assumed
// about how that group overlaps the rest.
import ../../counting/units { Unit }

pub type Sex = female | male

// Ages are in months. `until` is the first age that's left out.
pub data Ages { from: Int = 0, until: Int? = none }

pub const childhood = Ages { until: 18 * 12 }
pub const adulthood = Ages { from: 18 * 12 }

// `role` is for a noun that says something besides age and sex, and is its plural.
pub data Noun { unit: Unit = :people, ages: Ages = Ages {}, sex: Sex? = none, role: Text? = none }

// Whether it gives only the unit, as "people" and "families" do.
pub fn Noun.is_plain(self) -> Bool { self == (Noun { unit: @unit }) }

pub fn noun(word: Str) -> Noun? { plural_noun(plural(word)) }

pub fn is_plain_noun(word: Str) -> Bool { noun(word)?.is_plain() else false }

pub fn plural(word: Str) -> Text {
  match word {
    "person" => "people"
    "child" => "children"
    "woman" => "women"
    "man" => "men"
    "family" => "families"
    "baby" => "babies"
    else => if plural_noun("{word}s") is none { word } else { "{word}s" }
  }
}

fn plural_noun(word: Str) -> Noun? {
  match word {
    "people" | "persons" | "individuals" | "residents" | "inhabitants" | "members" => Noun {}
    "households" | "families" | "hhs" => Noun { unit: :households }
    "children" | "minors" | "kids" => Noun { ages: childhood }
    "adults" => Noun { ages: adulthood }
    "women" => Noun { ages: adulthood, sex: :female }
    "men" => Noun { ages: adulthood, sex: :male }
    "girls" => Noun { ages: childhood, sex: :female }
    "boys" => Noun { ages: childhood, sex: :male }
    "females" => Noun { sex: :female }
    "males" => Noun { sex: :male }
    "infants" | "babies" => Noun { ages: Ages { until: 12 } }
    "elderly" | "older-people" | "older-persons" | "older-adults" => Noun {
      ages: Ages { from: 60 * 12 },
    }
    "mothers" | "widows" => Noun { sex: :female, role: word }
    "orphans" => Noun { ages: childhood, role: word }
    "refugees" | "returnees" | "idps" | "migrants" | "evacuees" | "survivors" | "arrivals" => Noun {
      role: word,
    }
    "patients" | "pupils" | "students" | "farmers" | "teachers" | "volunteers" => Noun {
      role: word,
    }
    else => none
  }
}

// Only a person can be one of these.
pub fn is_bodily(word: Str) -> Bool {
  word is "injured" | "wounded" | "ill" | "sick" | "pregnant" | "malnourished" | "disabled"
}

pub fn is_be(word: Str) -> Bool { word is "were" | "was" | "are" | "is" | "been" | "be" }

pub fn is_have(word: Str) -> Bool { word is "had" | "has" | "have" | "having" }

pub fn is_month(word: Str) -> Bool {
  word is "january" | "february" | "march" | "april" | "may" | "june" | "july" | "august"
    or word is "september" | "october" | "november" | "december"
    or word is "jan" | "feb" | "mar" | "apr" | "jun" | "jul" | "aug" | "sep" | "sept"
    or word is "oct" | "nov" | "dec"
}

// A number after one of these is a name, as in "Block 4".
pub fn is_numbered(word: Str) -> Bool {
  word is "block" | "zone" | "sector" | "ward" | "camp" | "site" | "day" | "week" | "phase"
    | "round"
}

pub fn is_article(word: Str) -> Bool { word is "a" | "an" | "the" | "any" | "their" }

pub fn is_negation(word: Str) -> Bool { word is "no" | "not" | "never" | "without" }

pub fn is_conjunction(word: Str) -> Bool { word is "and" | "or" | "but" | "nor" }

// These come before a whole, as in "of whom" and "among the injured".
pub fn is_partitive(word: Str) -> Bool { word is "of" | "among" }

pub fn is_preposition(word: Str) -> Bool {
  word is "in" | "at" | "on" | "of" | "to" | "for" | "from" | "by" | "with" | "without" | "per"
    or word is "under" | "near" | "outside" | "inside" | "across" | "among" | "than"
}

// These change nothing about which group is meant.
pub fn is_filler(word: Str) -> Bool {
  word is "who" | "that" | "which" | "also" | "still" | "already" | "now" | "currently" | "yet"
    or word is "reportedly" | "either" | "both"
}

// Whether this ends a label or a figure, as the end of the sentence does too.
pub fn is_mark(word: Str) -> Bool { word is "" | "," | ";" | ":" | "(" | ")" }
