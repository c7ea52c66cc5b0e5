import ../helpers { pieces_of }

fn amounts_in(text: Str) -> List<Text> {
  pieces_of(text).filter(piece => piece.meaning is :amount(_)).map(piece => piece.written)
}

expect amounts_in("60 of the children were under five, and over 90 people") == ["60", "over 90"]
expect amounts_in("On 12 March 2026 in Block 4 200 people arrived") == ["200"]
expect amounts_in("In March 12 people died") == ["12"]
expect amounts_in("All 60 were ill") == ["60"]
expect written(pieces_of("didn't have")) == "did not have"
expect written(pieces_of("did n't have")) == "did not have"
expect amounts_in("In the Zone 3 clinic we found that Block 4 had 30 ill") == ["30"]
