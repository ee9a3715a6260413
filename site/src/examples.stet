// Made-up elections, for trying the page.
import ./rules/figures
import ./rules/sheet { Alliance, CandidateEntry, Color, Entry, Sheet }

pub table Example | title: Str {
  close_count     | "A close count"
  village_tie     | "A tie in a village"
  city            | "A city parliament"
  candidates      | "A council with candidates"
}

pub fn Example.sheet(self) -> Sheet {
  match self {
    :close_count => close_count()
    :village_tie => village_tie()
    :city => city()
    :candidates => with_candidates()
  }
}

fn close_count() -> Sheet {
  Sheet {
    title: "Musterwil commune council (example)",
    seats: "15",
    entries: [
      entry("SP", 4212, 0xd63a3a, alliance: 0),
      entry("Grüne", 1875, 0x7fb83a, alliance: 0),
      entry("GLP", 1210, 0xd9b921, alliance: 1),
      entry("Mitte", 2684, 0xf08c1a, alliance: 1),
      entry("Dorfliste", 1132, 0x8455b8),
      entry("FDP", 3468, 0x2668c5),
      entry("SVP", 4731, 0x2c7a45),
    ],
  }
}

fn village_tie() -> Sheet {
  Sheet {
    title: "Pattikon village council (example)",
    seats: "7",
    entries: [
      entry("Forum", 612, 0x17a2a8, alliance: 0),
      entry("SP", 348, 0xd63a3a, alliance: 0),
      entry("Mitte", 640, 0xf08c1a),
      entry("SVP", 1095, 0x2c7a45),
    ],
  }
}

fn city() -> Sheet {
  Sheet {
    title: "Beispielstadt city parliament (example)",
    seats: "80",
    entries: [
      entry("AL", 118_406, 0xd1569b, alliance: 0),
      entry("SP", 842_117, 0xd63a3a, alliance: 0),
      entry("Grüne", 411_930, 0x7fb83a, alliance: 0),
      entry("GLP", 305_548, 0xd9b921, alliance: 1),
      entry("EVP", 69_274, 0x17a2a8, alliance: 1),
      entry("Mitte", 187_362, 0xf08c1a, alliance: 1),
      entry("Piraten", 24_815, 0x8455b8),
      entry("FDP", 398_761, 0x2668c5, alliance: 2),
      entry("SVP", 352_209, 0x2c7a45, alliance: 2),
      entry("EDU", 27_053, 0x86603f, alliance: 2),
    ],
  }
}

fn with_candidates() -> Sheet {
  Sheet {
    title: "Namenberg commune council (example)",
    seats: "7",
    entries: [
      slate(
        "SP",
        0xd63a3a,
        additional: 214,
        candidates: [
          ("Anna Amstutz", 612), ("Reto Berger", 431), ("Ladina Caduff", 435), ("Marc Dubois", 298),
        ],
        alliance: 0,
      ),
      slate(
        "Grüne",
        0x7fb83a,
        additional: 126,
        candidates: [("Sara Egger", 468), ("Jonas Frei", 301), ("Mia Graf", 187)],
        alliance: 0,
      ),
      slate("Mitte", 0xf08c1a, additional: 163, candidates: [
        ("Urs Huber", 540), ("Petra Imhof", 402), ("Luca Jost", 266),
      ]),
      slate("SVP", 0x2c7a45, additional: 305, candidates: [
        ("Beat Keller", 701), ("Heidi Lüthi", 655), ("Res Moser", 489), ("Nadia Niederer", 412),
      ]),
    ],
  }
}

fn slate(
  name: Str,
  color: Color,
  additional: Int,
  candidates: List<(Text, Int)>,
  alliance: Alliance? = none,
) -> Entry {
  Entry {
    name,
    alliance,
    color,
    candidates: candidates.map(((person, votes)) => CandidateEntry {
      name: person,
      votes: figures.whole(votes),
    }),
    additional_votes: figures.whole(additional),
  }
}

fn entry(name: Str, votes: Int, color: Color, alliance: Alliance? = none) -> Entry {
  Entry { name, votes: figures.whole(votes), alliance, color }
}
