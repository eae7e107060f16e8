// Descriptions to try. The places are made up.
import ./shelf { Parcel }

pub data Example { key lesson: Text, parcel: Parcel }

pub const gull_point = Parcel {
  name: "Gull Point lot",
  text: """
    Beginning at a granite post on the seaward side of Gull Point Road;
    thence North 42 degrees East, 120 feet to an iron pin;
    thence North 78°15' East, 96.50 feet to a drill hole in the ledge;
    thence South 51°40'30" East, 183.25 feet along the top of the bank;
    thence South 12°05' West, 104.80 feet along the high water line;
    thence South 71°30' West, 87.15 feet to the end of a stone wall;
    thence North 59°04'21" West, 208.26 feet to the point of beginning.
    """,
}

const salt_marsh = Parcel {
  name: "Salt marsh, 1871",
  tolerance: :one_foot,
  text: """
    Beginning at a heap of stones on the bank of Eel Creek, from which a great oak bears S. 30° W. 40 links, and running N. 8½° W. 6 chains 25 links to a stake; thence N. 64° E. 4 chains 10 links by the widow Pell's meadow; thence S. 77¼° E. 5 chains 62 links to the old dike; thence S. 21¾° E. 4 chains 80 links along the dike; thence S. 40° E. 3 chains 36 links to the creek; thence N. 87°52' W. 7 chains 87 links to the place of beginning.
    """,
}

const boatyard = Parcel {
  name: "Boatyard",
  tolerance: :one_centimeter,
  text: """
    Commencing at the harbor light; thence N 70°00'00" E 18.000 m to a brass cap, the point of beginning;
    thence N 15°20'10" E 42.180 m along Quay Street;
    thence S 74°39'50" E 30.500 m to the head of the slipway;
    thence S 15°20'10" W 18.250 m;
    thence S 74°39'50" E 24.600 m along the sea wall;
    thence S 9°02'45" E 21.375 m (21.4 m by deed);
    thence N 78°39'22" W 64.080 m to the point of beginning.
    """,
}

const sand_spit = Parcel {
  name: "Sand spit",
  text: """
    Beginning at a piling at the neck of the spit;
    thence North 60 degrees East, 200 feet;
    thence South 5 degrees East, 110 feet;
    thence North 62 degrees West, 210 feet;
    thence South 1°41'25" East, 89.05 feet to the point of beginning.
    """,
}

const shore_road = Parcel {
  name: "Shore Road lot",
  text: """
    Beginning at a pin on Shore Road;
    thence N 12°30'15" E 150.00 feet to a point of curvature;
    thence along a curve to the right having a radius of 300.00 feet and a central angle of 24°10'30", an arc distance of 126.58 feet to a point of reverse curvature;
    thence along a curve to the left having a radius of 450.00 feet and a central angle of 11°05'20", a distance of 87.09 feet;
    thence leaving said curve, S 64°24'35" E 140.00 feet;
    thence S 20°15' W 335.00 feet;
    thence N 74°11'36" W 145.54 feet to the point of beginning.
    """,
}

pub const all: List<Example> = [
  Example { lesson: "Swapped digits", parcel: gull_point },
  Example { lesson: "East for west, in chains", parcel: salt_marsh },
  Example { lesson: "Metric, from a landmark", parcel: boatyard },
  Example { lesson: "Curves along a road", parcel: shore_road },
  Example { lesson: "Crosses itself", parcel: sand_spit },
]
