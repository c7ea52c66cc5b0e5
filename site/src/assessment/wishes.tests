// What's only recommended, awaited or doubted.
import ./reports { answer_to, quotes_in }

const report = "We counted 420 people. 230 were children. 100 children were vaccinated."

test "a recommendation or a doubt is listed as not read" {
  text = "{report} " + each(
    "We must ensure that all children are vaccinated.",
    "We recommend that all children be vaccinated.",
    "It is unclear whether all children were vaccinated.",
    "Until all children are vaccinated, the risk is high.",
  )
  expect quotes_in(text).map(it => it.replace(" be ", " are ").replace(" were ", " are "))
    == ["passed_over: all children are vaccinated"]
  expect answer_to(text, "children were not vaccinated") == "130"
}

test "a finding is still a fact" {
  expect quotes_in("{report} We found that all children were vaccinated.")
    == ["impossible: all children were vaccinated"]
}

test "a recommendation in the summary isn't set against the sums" {
  text = "# North\nWe counted 420 people. 90 people had no shelter.\n"
    + "# South\nWe counted 300 people. 250 people had no shelter.\n"
    + "# All sites\n# Recommendations\nEnsure that all people have shelter."
  expect quotes_in(text) == ["passed_over: all people have shelter"]
}
