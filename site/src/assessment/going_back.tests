// "Them", "these" and "the injured", which go back to earlier counts.
import ./reports { notes_on }

const shared = "We counted 420 people. 25 men and 15 women were injured."
const question = "How many injured women needed surgery?"

test "counts that share a verb are gone back to together" {
  whole = each("them", "these", "the injured")
  expect notes_on("{shared} 30 of {whole} needed surgery. {question}")
    == ["It follows that between 5 and 15 injured women needed surgery."]
  expect notes_on("{shared} 10 of {whole} needed surgery. {question}")
    == ["It follows that at most 10 injured women needed surgery."]
  expect notes_on("{shared} 41 of {whole} needed surgery.")
    == ["There can be at most 40: 25 injured men + 15 injured women."]
}

const children =
  "We counted 420 people, of whom 230 were children. 10 of the children were injured."

expect notes_on("{children} 7 of the injured were adults. How many people were injured?")
  == ["It follows that 17 people were injured."]
