// Descriptions to try. The places are made up.

pub const gull_point = """
  Beginning at a granite post on the seaward side of Gull Point Road;

  thence North 42 degrees East, 120 feet to an iron pin; thence North 78°15' East, 96.50 feet to a drill hole in the ledge; thence South 51°40'30" East, 183.25 feet along the top of the bank to a cedar stake; thence South 12°05' West, 104.80 feet along the high water line; thence South 71°30' West, 87.15 feet to the end of a stone wall; thence North 59°04'21" West, 208.26 feet along the wall to the point of beginning.
  """
