pub table Unit | one: Str {
  people       | "person"
  households   | "household"
}
