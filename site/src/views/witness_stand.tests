import test_tabs { css, open_tab }
import unicode
import ../clerk { click_each, go_to }

test "a name is corrected on the stand and in the entries made under it" with test_tabs {
  tab = open_tab("/")
  go_to(tab, "By witness")
  tab.click("Correct a witness's name…")
  tab.type("Should be", "Dr. Imani Okafore")
  tab.click("Correct it everywhere")
  expect tab.texts(css(".witness")) == ["Dr. Imani Okafore"]
  expect tab.texts(css(".paper h3")) == [
    "Ruth Marlowe called by Plaintiff",
    "Dr. Imani Okafore called by Plaintiff",
    "With no witness on the stand",
  ]
}

test "two witnesses aren't made one without a yes, however the name is typed" with test_tabs {
  tab = open_tab("/")
  go_to(tab, "By witness")
  tab.click("Correct a witness's name…")
  tab.type("Should be", each("Ruth Marlowe", "ruth marlowe"))
  tab.click("Correct it everywhere")
  expect tab.is_visible("Are Dr. Imani Okafor and Ruth Marlowe the same witness?")
  tab.click("Make them one")
  expect tab.texts(css(".paper h3"))
    == ["Ruth Marlowe called by Plaintiff", "With no witness on the stand"]
}

test "without a yes, no correction loses a witness or gives one two headings" with test_tabs {
  set_time_limit(120s)
  tab = open_tab("/")
  go_to(tab, "By witness")
  tab.click("Correct a witness's name…")
  tab.type("Witness", each("Ruth Marlowe", "Dr. Imani Okafor"))
  tab.type("Should be", each("Ruth Marlowe", " RUTH  Marlowe\u{a0}", "Ruth Marlow"))
  tab.click("Correct it everywhere")
  if tab.is_visible("Keep them apart") { click_each(tab, ["Keep them apart", "Cancel"]) }
  headings = tab.texts(css(".paper h3")).map(heading => unicode.name_key(heading))
  expect headings.size == 3 and Set.of(headings).size == 3
}
