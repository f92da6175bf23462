import test_tabs { css, open_tab }
import ../clerk { go_to }

test "a name is corrected on the stand and in the entries made under it" with test_tabs {
  tab = open_tab("/")
  go_to(tab, "By witness")
  tab.click("Correct a witness's name…")
  tab.type("Should be", "Dr. Imani Okafore")
  tab.click("Correct it everywhere")
  expect tab.texts(css(".witness")) == ["Dr. Imani Okafore"]
  expect tab.texts(css(".paper h3")) == [
    "Ruth Marlowe called by Plaintiff",
    "Dr. Imani Okafore called by Plaintiff",
    "With no witness on the stand",
  ]
}

test "two witnesses aren't made one without a yes, however the name is typed" with test_tabs {
  tab = open_tab("/")
  go_to(tab, "By witness")
  tab.click("Correct a witness's name…")
  tab.type("Should be", each("Ruth Marlowe", "ruth marlowe"))
  tab.click("Correct it everywhere")
  expect tab.is_visible("Are Dr. Imani Okafor and Ruth Marlowe the same witness?")
  tab.click("Make them one")
  expect tab.texts(css(".paper h3"))
    == ["Ruth Marlowe called by Plaintiff", "With no witness on the stand"]
}
