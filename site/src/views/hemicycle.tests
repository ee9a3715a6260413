import test_tabs { css, open_tab }
import ../steps { open_count }

with test_tabs

expect short_name("Dorfliste") == "Dorf" and short_name("Überparteiliche  Liste") == "ÜL"
expect short_name("List 12") == "L12"
expect short_name("Freie Wähler Liste 12") == "FWL"

test "each seat is drawn with its list's name and color" {
  tab = open_tab("/")
  expect tab.texts(css(".seat text")).join(" ")
    == "SP SP SP SP Grüne GLP Mitte Mitte FDP FDP FDP SVP SVP SVP SVP"
  expect tab.count(css(`.seat [data-tip="SP"][fill="rgb(214 58 58)"]`)) == 4
  expect tab.texts(css(".band-name")) == ["Alliance A", "Alliance B"]

  // Alliance A has the first third of the half circle.
  expect tab.attribute(css(".band-name", text: "Alliance A"), "transform") == "rotate(-60)"
}

test "lists with the same initials have their numbers on their seats" {
  tab = open_count(3, [("Mitte", 100, none), ("Junge SP", 100, none), ("Junge SVP", 100, none)])
  expect tab.texts(css(".seat text")) == ["Mitte", "#2", "#3"]
  tab.type("Name of list 2", "12345 Liste")
  expect tab.texts(css(".seat text")) == ["Mitte", "#2", "JS"]
}

test "no two lists' seats have the same mark, however alike their names" {
  stem = each("", "#", "Grün", "Junge ", "Freie Wähler Liste ")
  endings = ["", "", "1", "2", "12", "13", "SP", "SVP", "alternative", "alpin", "e Partei"]
  tab = open_count(endings.size, endings.map(ending => ("{stem}{ending}", 100, none)))
  expect Set.of(tab.texts(css(".seat text"))).size == endings.size
}

test "allies sit together, and a seat that they tie for stays with them" {
  tab = open_count(3, [("Nord", 150, 0), ("Ost", 600, none), ("Süd", 150, 0)])
  expect tab.texts(css(".seat text")).join(" ") == "? Ost Ost"
  tab.type("Seats to fill", "6")
  expect tab.texts(css(".seat text")).join(" ") == "Nord Süd Ost Ost Ost Ost"
}

test "a list's seats take the color that's picked for it, and stay readable" {
  tab = open_count(2, [("Nord", 150, none)])
  expect tab.count(css(".mark.on-light")) == 0
  tab.type("Color of list 1", "#0fee99")
  tab.focus("Election")
  expect tab.count(css(`.seat [fill="rgb(15 238 153)"]`)) == 2
  expect tab.count(css(".mark.on-light")) == 2 and tab.value("Color of list 1") == "#0fee99"
}

test "an alliance's arc spans just its seats" {
  tab = open_count(4, [("Ost", 200, none), ("Nord", 100, 0), ("Süd", 100, 0)])
  path = tab.attribute(css(".band"), "d") else panic("there's no arc")
  numbers = path.split(' ').filter_map(word => word.to_float()).map(number => number.round())

  // It has the right half, from the top down to the floor, less a gap at each end.
  expect numbers[..2] == [5.0, -208.0] and numbers[7..] == [208.0, -5.0]
}

test "the chamber gives its size" {
  tab = open_count(1, [("Nord", 150, none)])
  expect tab.texts(css(".hemicycle .size, .hemicycle .caption")) == ["1", "seat"]
  tab.type("Seats to fill", "2")
  expect tab.texts(css(".hemicycle .size, .hemicycle .caption")) == ["2", "seats"]
}
