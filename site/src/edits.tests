// Changes of every kind, for the tests of saving and of Undo.
import json
import test_tabs { BrowserTab, css }
import ./examples { Example }
import ./steps { link_to }

// Each way in which the sheet can be changed.
pub type Edit =
  | title
  | seats
  | method
  | quorum
  | name
  | votes
  | alliance
  | color
  | add
  | remove
  | undo
  | redo
  | new_count
  | example
  | link

pub fn make(tab: BrowserTab, change: Edit) {
  match change {
    :title => tab.type("Election", "Our commune")
    :seats => tab.type("Seats to fill", "9")
    :method => tab.type("Method", "Sainte-Laguë")
    :quorum => tab.type("Quorum in %", "7,5")
    :name => tab.type("Name of list 2", "Nord")
    :votes => tab.type("Votes for list 2", "18x")
    :alliance => tab.type("Alliance of list 2", "A")
    :color => {
      tab.type("Color of list 1", "#0fee99")
      tab.focus("Election")
    }
    :add => tab.click("Add a list")
    :remove => tab.click("Remove list 2")
    :undo => tab.click("Undo")
    :redo => for button in ["Undo", "Redo"] { tab.click(button) }
    :new_count => for button in ["New count", "Replace"] { tab.click(button) }
    :example => for button in ["Examples", "A tie in a village", "Replace"] { tab.click(button) }
    :link => {
      tab.visit(link_to(json.encode(Example.village_tie.sheet())))
      tab.click("Replace")
    }
  }
}

// All that the form holds, whether or not it can be counted.
pub fn form(tab: BrowserTab) -> List<Text> {
  var labels: List<Text> = ["Election", "Seats to fill", "Quorum in %", "Method"]
  for number in 1..=tab.count(css(".entry .votes")) {
    for field in ["Color of", "Name of", "Votes for", "Alliance of"] {
      labels.push("{field} list {number}")
    }
  }

  labels.map(label => tab.value(label))
}
