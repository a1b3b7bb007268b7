import test_tabs { css, open_tab }
import ../reading { hands, text_of, tied }

with test_tabs

test "each beat moves the squeezes, and person 1 does what was forecast" {
  tab = open_tab("/")
  expect hands(tab) == "x..xx.." and tied(tab) == "3 7"
  tab.click("One beat")
  expect hands(tab) == ".x..xx."
  tab.click("One beat")
  expect hands(tab) == "..x..xx"
  expect text_of(tab, ".forecast") == "2 strings tug. That's even, so person 1 rests next."
  expect tab.count(css(".string.tugging")) == 2 and text_of(tab, ".lantern:not(.lit)") == "2"
  tab.click("One beat")
  expect hands(tab) == "...x..x"
  expect text_of(tab, ".forecast") == "1 string tugs. That's odd, so person 1 squeezes next."
  expect text_of(tab, ".knot.tugging") == "7" and text_of(tab, ".lantern.lit") == "1"
  expect tab.attribute(css(".string.tugging"), "d") is some(path) and path.ends_with(" 650 100")
  tab.click("One beat")
  expect hands(tab) == "x...x.."
  tab.click("Rewind")
  expect hands(tab) == "x..xx.."
}

test "a change leaves the other squeezes where they are, and becomes the new start" {
  tab = open_tab("/")
  tab.click("One beat")
  tab.click("String from person 1")
  tab.click("String from person 3")
  tab.click("Person 7 squeezes")
  expect hands(tab) == ".x..xxx" and tied(tab) == "1 7"
  tab.click("One beat")
  tab.click("Rewind")
  expect hands(tab) == ".x..xxx"
}

test "the row has from 1 to 16 people" {
  tab = open_tab("/")
  for _ in 0..9 { tab.click("Add a person") }
  expect hands(tab) == "x..xx..........." and tab.is_disabled("Add a person")
  for _ in 0..15 { tab.click("Remove the last person") }
  expect hands(tab) == "x" and tied(tab) == "" and tab.is_disabled("Remove the last person")
  expect tab.is_visible("1 person")
}

test "those who glow are the ones who screw up their faces" {
  tab = open_tab("/")
  expect tab.count(css(".figure.squeezing")) == 3 and tab.count(css(".squeezing ~ .glow")) == 3
}
