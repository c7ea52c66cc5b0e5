// Shares of a whole whose size isn't known for sure.
import ./populations { is_flagged }

expect is_flagged("60% were children and 60% were adults.")
expect is_flagged("420 people. 60% of the children were girls. 60% of the children were boys.")

expect is_flagged(
  "420 people. 200 to 240 were children. 55% of the children were girls and 52% were boys."
)
