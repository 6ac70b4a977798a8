import test_tabs { BrowserTab, css, open_tab }
import ./helpers { open_new_cable }
import ./schedule_helpers { add_run }

with test_tabs

// Returns the far terminal at which one of a wire's lines ends, going by the pins' heights.
fn end_of(tab: BrowserTab, wire: Int, line: Str) -> Text {
  path = tab.attribute(css(".trace:nth-child({wire}) {line}"), "d") else panic("it has no path")
  y = path.cut_last(' ').1 else panic("it has no points")
  tab.texts(css(".strip:last-child .pin[style*='{y}px']")).join(" ")
}

test "the first screen draws each wire to where it was found, and to where it should be" {
  tab = open_tab("/")
  expect tab.count(css(".lane")) == 14 and tab.count(css(".lane.is-failed")) == 9
  expect tab.texts(css(".pin.spare")) == ["C5"] and tab.texts(css(".pin.shared")) == ["D1"]
  expect (end_of(tab, 12, ".measured"), end_of(tab, 12, ".intended")) == ("C5", "C4")
  expect (end_of(tab, 5, ":first-child"), end_of(tab, 5, ":last-child")) == ("B5", "B6")
  expect end_of(tab, 14, ".intended") == "D1"
  expect tab.count(css(".trace:nth-child(14) .measured")) == 0
}

test "a broken wire stops short, and touching wires are joined" {
  tab = open_tab("/")
  broken = tab.attribute(css(".trace:nth-child(7) .measured"), "d") else ""
  expect broken.ends_with("H{break_start}")
  expect tab.attribute(css(".contact:not(.dot)"), "d") == "M{contact_x} 162 V198"
  expect tab.texts(css(".mark")) == ["leak", "leak", "open", "Ω"]
}

test "a wire starts from its own near terminal, even out of order" {
  set_time_limit(120s)
  tab = open_new_cable()
  add_run(tab, 1, "A2", "B1")
  add_run(tab, 1, "A1", "B2")
  tab.click("Start testing")
  expect tab.texts(css(".strip:first-child .pin[style*='54px']")) == ["A2"]
  expect (tab.attribute(css(".trace:nth-child(1) .intended"), "d") else "").starts_with("M0 54 ")
}
