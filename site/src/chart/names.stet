// Names for invented places.
import random { Rng }

const beginnings: List<Text> = [
  "Pen", "Tre", "Kil", "Ard", "Bal", "Dun", "Inver", "Pol", "Ros", "Car", "Lan", "Mor",
]

const endings: List<Text> = [
  "more", "wick", "garth", "darra", "vean", "beg", "loe", "keel", "thorn", "mere", "drum",
]

const sea_words: List<Text> = [
  "Gannet", "Widow", "Tinker", "Bishop", "Otter", "Cobbler", "Selkie", "Pilchard", "Hermit",
  "Anvil", "Curlew", "Bosun", "Kettle", "Puffin", "Tailor", "Conger", "Abbot", "Fulmar",
]

const waters: List<Text> = ["Bay", "Sound", "Roads", "Bight"]

// A chart's supply of names, from which none is taken twice.
pub type Names { ashore: List<Text>, afloat: List<Text>, water: Text }

pub fn Names.new(edit rng: Rng) -> Names {
  var ashore = rng.sample(beginnings, beginnings.size)
  for edit name in ashore { name.add(endings[rng.below(endings.size)]) }

  Names {
    ashore,
    afloat: rng.sample(sea_words, sea_words.size),
    water: waters[rng.below(waters.size)],
  }
}

pub fn Names.on_land(edit self) -> Text { @ashore.pop() else panic("the names have run out") }
pub fn Names.at_sea(edit self) -> Text { @afloat.pop() else panic("the names have run out") }
pub fn Names.title(edit self) -> Text { @on_land() + " " + @water }
