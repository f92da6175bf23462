# Reviews

## 2027-01-08, at 75908dc

One bug was found, and it's in printing. Nothing that was tried put a wrong page, copy or limit on the jury list on the screen.

I drove the built page in Chromium, at laptop and phone sizes, and read its PDFs and downloads. I tried:

- limits with strikes, conditions, voids and odd text, and at 200 and 201 characters
- double clicks and taps, held keys, and Escape in dialogs and menus
- pasted lists with quotes, dates and numbers, and witnesses with similar names
- backups opened twice, reformatted, cut short and empty, two tabs, and a full browser store
- 2,200 exhibits with 8,800 entries, and 40 exhibits with 88,000 pages. Every one of the 2,200 printed. Pasting them took 24 seconds, and nothing else took over 4.

### Bug: one long word in a description takes every exhibit's pages off the printed jury list

**Input.** In a fresh sample, edit P-1's description to this file name, as counsel's list might give it. Then print the jury list, on Letter paper with Chromium's default settings.

    Email_from_Voss_to_accountant_20250309_RE_FW_codicil_draft_v2_FINAL_BATES_VOSS000123_VOSS000140_native_reviewed_by_counsel_and_produced_again.pdf

**Right answer.** Each row has its pages, such as pp. 1–8 for P-3-R1 and pp. 1–6 for P-4-R1. SPEC.md asks for "an exact list of the pages the jury may receive".

**What it did.** The paper has no Pages or Count column, in any row. It still has its total and its lines for signatures, so it looks whole. It names P-3-R1 and P-4-R1 with nothing to keep out the struck p. 9 of one, or the excluded pp. 7–8 of the other. Nothing warns of it. The screen has both columns, and cuts the description off at about 65 characters.

Shorter names do it too. With the first 130 characters, P-3-R1's pages print as "pp. 1–". With the first 100, the printed index by witness loses its "Jury gets" column for Ruth Marlowe.

### For the owner to decide

README.md gives all but the first and last of these as rules or known gaps. Each was tried, and could hurt someone.

1. **Excel will probably garble the CSV files.** The jury list's is UTF-8 with no byte order mark, which `stet doc csv.Writer` says that Excel needs. Every run of pages has a dash, so "pp. 1–6" would read "pp. 1â€“6". I saw the bytes, but had no Excel, so it isn't counted as a bug.
2. **A void can drop a limit and leave its pages with the jury.** Limit D-1's admission (entry 16), object, sustain, tap "Stays admitted", and void entry 16. D-1 is still listed, with no limit and no loose end. The question before the void doesn't mention the limit.
3. **A limit outlasts a readmission for all purposes.** Limit P-1, strike it, and admit it again. The sheet has the old limit, and nothing asks whether it still holds.
4. **Voiding a substitution lists the unredacted original.** Void entry 10, and P-3 takes P-3-R1's place. The copy becomes a loose end, but the question doesn't say that pp. 4 and 7 will be uncovered.
5. **The browser's own Print skips the question about loose ends.** With a redacted copy of P-1 awaiting an order, it printed the original as going to the jury.
6. **"Satisfied" releases pages under a sustained objection, unasked.** Object to P-5, sustain, and tap Satisfied. The jury gets pp. 1–4, though a loose end remains.
7. **Two different sheets can have the same "after N entries".** Back up the sample, and admit P-4's pp. 9–12: 31 pages, after 32 entries. Open the backup and strike P-1: 21 pages, after 32 entries.
8. **Real work in the sample is erased without a question.** I pasted an exhibit, admitted it, and started my own case. It was gone.
9. **A Save in one tab undoes another's.** One tab changed a description. The other had that form open, and changed only the page count. The old description came back, with a line in the minutes.
10. **Damage to the browser's saved record can go unnoticed.** With entry 23 marked void there by hand, the page opened with no warning, and gave the jury P-3's struck p. 9.
11. **A pasted line with no count can get one from its description.** "P-6, Photos 1, 2, 3" became "Photos 1, 2", with 3 pages.
12. **A limit in the CSV isn't always word for word.** "Texts,@voss" is written as "Texts,'@voss".
13. **After a failed save, two tabs can hold different records.** I filled the store, made two entries, freed it, and made an entry in a second tab. The first tab didn't save its next entry either, and its warning stayed up. The second tab never got those entries, and had no warning. With one tab, saving resumed and nothing was lost.

## 2027-01-08, at 0758b83

One more bug was found, and it's also in printing. Nothing that was tried made the screen or the CSV files disagree with the record.

I drove the built page in Chromium, where the review above hadn't. I tried:

- about 22,000 random clicks and inputs, with emoji, Hebrew and markup in the fields. After every 250, I reloaded, reopened a backup, and compared the CSV of the jury list and of the index with a model of my own. They always agreed.
- keys typed with no pause, or with a menu or dialog open, and Find and the palette
- double clicks on 30 buttons at eight window sizes, where a ruling's button may lie under a dialog's. None made an extra entry.
- killing the browser just after an entry, going Back to the page, a frozen tab, blocked storage, and a 3 MB saved record that can't be read
- printing across page breaks, from a phone's width, in dark mode, and with 150 runs of pages in a row
- an exhibit of 5,000 pages with 250 entries and 51 conditions. Nothing took over about 2 seconds.

### Bug: a page break parts a limit from its exhibit, and prints it over the next one

**Input.** Start a case named "Ames v. Bell", with the rest of its caption blank. Paste 30 lines, from "P-1, Letter 1, 4" to "P-30, Letter 30, 4". Admit "P-1 to P-30" with All pages on. Give P-20's admission (entry 20) this limit, and print the jury list to a PDF, on Letter paper with Chromium's default settings.

    Only to show that the defendant had notice of the complaint, and not for the truth of anything that it says

**Right answer.** The limit is under "Letter 20", beside P-20. TICKET.md says that it's shown "under the exhibit's description, on the screen and on paper", and that it must be "beside its own exhibit".

**What it did.** The first sheet ends with P-20's row, which looks whole and has no limit. The second begins with the limit, which has no mark and sits directly above P-21:

    P-20   Letter 20                                            pp. 1–4   4
    ----------------------------- next sheet ------------------------------
           pp. 1–4: Only to show that the defendant had notice of the
           complaint, and not for the truth of anything that it says
    P-21   Letter 21                                            pp. 1–4   4

So a juror who looks up P-20 finds it admitted for every purpose, and may take the limit for P-21's. Nothing warns of it.

Which row it hits depends on the fonts and the paper, but it isn't rare. With that limit on every third of 200 exhibits, 3 of the 10 page breaks did it on Letter, and 2 of 10 on A4. A long list of pages is split too, with no mark on its second part.

### For the owner to decide

Each was tried, and could hurt someone. The first five follow from rules or known gaps in README.md.

1. **A corrected page count leaves pages out, with no loose end.** A new exhibit's count starts at 1. Add one, offer it, admit it, and then correct its count to 12. The jury gets p. 1, and the question before Download CSV doesn't name it. The other pages appear only as "Not shown". A count that's too high can't be lowered until every entry that names the extra pages is voided, even if they're struck.
2. **A void can send pages to the jury without saying so.** Object to P-5, sustain, tap "Stays admitted", and void entry 13, its conditional admission. The jury gets pp. 1–4, and the loose end is gone. Voiding entry 23 likewise gives it P-3's struck p. 9. Neither question mentions the jury list.
3. **"All pages" admits a withdrawn exhibit with its group.** Offer and withdraw P-8, and admit "P-7 to P-9" with All pages on. The read-back lists P-8 like the others, and doesn't say that it was withdrawn.
4. **The index can change under the same "after N entries".** Move entry 21 to Ruth Marlowe. The index then has P-2 admitted during her testimony, still "after 31 entries", and the minutes get no line.
5. **A replacement that's listed as a new exhibit goes to the jury beside the old one.** I admitted P-1A, with the same description as P-1. Both were listed, with no loose end.
6. **The minutes' times follow the computer's time zone, and don't name it.** One entry read 11:40 AM in New York and 8:40 AM in Los Angeles.
7. **A limit's line in the minutes names no exhibit.** After I limited P-1, a search for "P-1" found its admission, and not its limit.
8. **One long list of pages pushes the minutes' Entry column out of sight.** With 20 runs in one entry, on a screen 1,366 pixels wide, every row's Entry, Witness and Void were off the right edge.
