import test_tabs { css, open_tab }
import ../clerk { call_witness, click_each, go_to, last_download, rows }

with test_tabs

test "the sample's index tells what was done with each witness from what the jury gets" {
  tab = open_tab("/")
  go_to(tab, "By witness")
  expect tab.texts(css(".paper h3")) == [
    "Ruth Marlowe called by Plaintiff",
    "Dr. Imani Okafor called by Plaintiff",
    "With no witness on the stand",
  ]
  expect rows(tab, 6) == [
    "P-1 | Will of Edith Marlowe, 2019 | pp. 1–6 | pp. 1–6 | pp. 1–6 | pp. 1–6",
    "P-3 | Letters from Edith to her sister Ruth | pp. 1–9 | pp. 1–9 | pp. 1–9 | pp. 1–8 of P-3-R1",
    "P-5 | Care home visitors' book | pp. 1–4 | pp. 1–4 | pp. 1–4 | —",
    "D-1 | Letter from Edith to her doctor | pp. 1–2 | pp. 1–2 | pp. 1–2 | pp. 1–2",
    "P-2 | Disputed codicil, March 2025 | pp. 1–2 | pp. 1–2 | pp. 1–2 | pp. 1–2",
    "P-3 | Letters from Edith to her sister Ruth | pp. 2–5, 9 | — | — | pp. 1–8 of P-3-R1",
    "P-4 | Text messages, Edith and Julian Voss | pp. 1–12 | pp. 1–12 | pp. 1–6 | pp. 1–6 of P-4-R1",
    "P-6 | Unsigned letter to the bank | p. 1 | — | — | —",
    "J-1 | Agreed timeline | — | — | pp. 1–3 | pp. 1–3",
  ]
  tab.click("Download CSV")
  expect last_download(tab).lines()[8]
    == "Dr. Imani Okafor,P-6,Unsigned letter to the bank,p. 1,—,—,—"
}

test "a recalled witness keeps one heading, and an entry that's undone isn't indexed" {
  tab = open_tab("/")
  tab.click("Steps down")
  expect tab.texts(css(".witness")) == ["Nobody"]
  call_witness(tab, " ruth  marlowe", "Defense")
  expect tab.texts(css(".witness")) == ["Ruth Marlowe"]
  click_each(tab, ["Open D-2", "Identified", "Open D-3", "Identified", "Undo"])
  go_to(tab, "By witness")
  expect tab.texts(css(".paper h3"))[0] == "Ruth Marlowe called by Plaintiff and Defense"
  expect rows(tab, 6).size == 10
  expect rows(tab, 6)[4] == "D-2 | Edith's diary, spring 2025 | pp. 1–7 | — | — | —"
}
