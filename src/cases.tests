// Scenarios that several modules' tests share.
const outage: [u8] = embed "../examples/1-outage.routes"

pub const two_ways_home = """
  networks Ash Birch Cove Home
  origin Home
  probe Cove
  Ash provides Home Cove
  Birch provides Home
  Ash peers Birch
  """

pub fn swapped_filter() -> Text {
  "{two_ways_home}\ntoday Birch rejects from Ash\nproposed Ash rejects from Birch"
}

pub const wedging = """
  networks Upper Main Spare Home
  origin Home
  Spare provides Home
  Main provides Home
  Upper peers Main
  Upper provides Spare
  proposed Spare ranks from Home at 50
  """

pub const hidden_carousel = """
  networks Ash Birch Cove Edge Home
  origin Home
  Ash provides Home Edge
  Birch provides Home
  Cove provides Home
  Edge provides Home
  Ash peers Birch Cove
  Birch peers Cove
  Ash ranks from Edge at 500
  Ash ranks path Birch Home at 400
  Birch ranks path Cove Home at 400
  proposed Cove ranks path Ash Home at 400
  """

pub fn outage_with_proposal() -> Text {
  "{outage.utf8_lossy()}\nproposed Fjord ranks from Grove at 250"
}
