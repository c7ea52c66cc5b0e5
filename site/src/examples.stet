pub const first_report = """
  We counted 420 people, of whom 230 were children; 60 of the children were under five, and 90 people had no shelter.

  There were 80 households, of which 30 had no latrine.

  How many people were children or had no shelter?
  """
