// Made-up elections, for trying the page.
import ./rules/figures
import ./rules/sheet { Alliance, Color, Entry, Sheet }

pub fn close_count() -> Sheet {
  Sheet {
    title: "Musterwil commune council (example)",
    seats: "15",
    entries: [
      entry("SP", 4212, 0xd63a3a, alliance: 0),
      entry("Grüne", 1875, 0x7fb83a, alliance: 0),
      entry("GLP", 1210, 0xd9b921, alliance: 1),
      entry("Mitte", 2684, 0xf08c1a, alliance: 1),
      entry("Dorfliste", 1132, 0x8455b8),
      entry("FDP", 3468, 0x2668c5),
      entry("SVP", 4731, 0x2c7a45),
    ],
  }
}

fn entry(name: Str, votes: Int, color: Color, alliance: Alliance? = none) -> Entry {
  Entry { name, votes: figures.whole(votes), alliance, color }
}
