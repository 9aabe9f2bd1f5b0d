// A question can stay open for hours, while the work goes on in another tab.
import json
import test_tabs { BrowserTab, css, open_tab }
import ./helpers { open_file }
import ./rules/example { example }
import ./rules/fitting { Fitting }

with test_tabs

type Question = remove | start_afresh | open
type Meanwhile = measure | rename | swap_the_place | start_afresh

// Returns the button that says yes.
fn ask(tab: BrowserTab, question: Question) -> Str {
  match question {
    :remove => {
      tab.click("Remove Bed")
      "Remove"
    }
    :start_afresh => {
      tab.click("New")
      "Start a new one"
    }
    :open => {
      open_file(tab, json.encode(Fitting { ..example(), name: "Tom" }))
      "Open the file"
    }
  }
}

fn work_on_the_bed(tab: BrowserTab, meanwhile: Meanwhile) {
  match meanwhile {
    :measure => tab.type("Bed: Lowest height", "410")
    :rename => tab.type("Name of Bed", "New bed")
    :swap_the_place => {
      tab.click(ask(tab, :remove))
      tab.click("Add bed")
    }
    :start_afresh => {
      tab.click(ask(tab, :start_afresh))
      tab.click("Home")
      tab.click("Add door")
    }
  }
}

// The fitting has some work in it, or it would be replaced without a question.
fn open_two_tabs() -> (BrowserTab, BrowserTab) {
  (tab, other) = (open_tab("/"), open_tab("/"))
  tab.click("Frame height: 340 mm")
  tab.click("Home")
  other.click("Home")
  (tab, other)
}

test "no answer destroys work that was done after its question" {
  set_time_limit(120s)
  (tab, other) = open_two_tabs()
  yes = ask(tab, each(Question.all))
  work_on_the_bed(other, each(Meanwhile.all))
  saved = other.stored(:local, "fitting")

  tab.click(yes)
  expect other.stored(:local, "fitting") == saved
  expect tab.has_text(css(".toast"), "changed in another tab")
}

test "work on one place doesn't hold up removing another" {
  (tab, other) = open_two_tabs()
  yes = ask(tab, :remove)
  other.type("Garden door: Threshold", "5")

  tab.click(yes)
  expect other.texts(css(".scene-title")).last() == "Garden door"
  expect tab.value("Garden door: Threshold") == "5" and tab.count(css(".toast")) == 0
}
