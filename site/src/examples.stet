// Reports to start from. Their places and figures are made up.

pub table Example | title: Str                  | text: Str {
  first_visit     | "A first visit"             | first_visit
  mistakes        | "A report with mistakes"    | mistakes
  households      | "Households and people"     | households
  two_sites       | "Two sites after a flood"   | two_sites
  summary         | "Three sites and a summary" | summary
}

const first_visit = """
  We counted 420 people, of whom 230 were children; 60 of the children were under five, and 90 people had no shelter.

  There were 80 households, of which 30 had no latrine.

  How many people were children or had no shelter?
  """

const mistakes = """
  We counted 600 people at the stadium: 310 children, 180 women and 150 men.

  45 people were injured, and 52 of the injured needed surgery.

  Of the 120 households, 70 had no mosquito net.
  """

const households = """
  The settlement hosts 1,250 people in 240 households. 690 people were children and 85 people had a disability.

  Of the 240 households, 96 were female-headed and 180 had no latrine. The average household size was 5.2.

  How many households were female-headed and had no latrine?

  How many people had a disability or lived in female-headed households?
  """

const two_sites = """
  # Riverside school
  On 12 March we counted 860 people, including 470 children (240 girls) and 215 women. Of the women, 18 were pregnant. 40% of the children had not been vaccinated. At least 120 people had fever. The site has 6 latrines.

  It follows that between 470 and 860 people were children or had fever.

  # Hill camp
  There were about 300 people. 170 lived in tents and another 90 slept outside. 35 people were over 60, and none of them slept outside.
  """

const summary = """
  # Summary
  Across all sites we counted 850 people, of whom 390 were children.

  How many people were children or had no shelter?

  # North
  We counted 420 people, of whom 230 were children. 90 people had no shelter. 40 people were injured.

  # South
  We counted 300 people, of whom 100 were children. 250 people had no shelter.

  # East
  We counted 160 people, of whom 60 were children. 20 people had no shelter. 5 people were injured.
  """
