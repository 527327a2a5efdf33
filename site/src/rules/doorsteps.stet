// What each house is called, and what the visitor hears at its door.
import ./houses { House, inn }

const first_words: List<Text> = [
  "Plum", "Thimble", "Upside", "Comet", "Teapot", "Sparrow", "Tangent", "Marigold", "Halfmoon",
  "Bramble", "Whirligig", "Pepper", "Zenith", "Clover", "Spindle", "Dizzy", "Lantern", "Quince",
  "Compass",
]

const last_words: List<Text> = ["Cottage", "House", "Lodge", "Villa", "End", "Nook", "Corner"]

const sayings: List<Text> = [
  "“From the bath I can see my sister’s roof. She has a slate loose.”",
  "“We pour the tea a little to one side of the cup. You get used to it.”",
  "“I always carry the shopping home against the spin. It weighs less.”",
  "“No, we’re not upside down. You were, a minute ago.”",
  "“Our cat set off down the street on Monday, and came back from the other way.”",
  "“The doctor told me to lose weight, so I moved my bed to the attic.”",
  "“A horizon? Grandmother saw one once. She said the land just stopped.”",
  "“We sign to the people overhead with the washing. Two socks means come to supper.”",
  "“Every road here looks uphill, and I’ve never had to climb one.”",
  "“Mind the gutter. It drips on next door.”",
  "“My son ran away from home, and was back in a minute.”",
  "“We don’t have secrets. Half the town can see into the garden.”",
  "“If a ball comes through the window, we blame whoever was aiming somewhere else.”",
]

pub fn name_of(house: House) -> Text {
  if house == inn { return "The Halfway Inn" }
  "{first_words[house.look % first_words.size]} {last_words[house.look % last_words.size]}"
}

pub fn saying_at(house: House) -> Text {
  if house != inn { return sayings[house.look % sayings.size] }
  "“Welcome to the drum! Walk with the arrows, or pick any house you can see, even one overhead. "
    + "Drag to throw an apple. It won’t land where you think.”"
}
