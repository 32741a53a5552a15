// Wedges to start from. Each has a word down each of its three columns.
import ./wedge { Wedge }

const samples = [
  "snowflake" + "winter" + "ice",
  "evergreen" + "carols" + "tea",
  "pinecones" + "forest" + "ash",
  "snowdrift" + "skates" + "elk",
  "mistletoe" + "tinsel" + "fir",
  "firesides" + "toasty" + "tea",
  "moonlight" + "silver" + "sea",
  "chestnuts" + "embers" + "tea",
  "starlight" + "frosty" + "owl",
]

pub fn first() -> Wedge { Wedge(samples[0]) }

pub fn has(wedge: Wedge) -> Bool { samples.any(sample => Wedge(sample) == wedge) }

pub fn after(wedge: Wedge) -> Wedge {
  position = samples.find_where(sample => Wedge(sample) == wedge) else return first()
  Wedge(samples[(position + 1) % samples.size])
}
