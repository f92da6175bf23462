# Courtroom Exhibit Tracker

This page is a court clerk's live record of a trial's exhibits. The clerk taps each exhibit as it's identified, offered, objected to and ruled on. The page warns of loose ends, such as an offer with no ruling, and works out exactly which pages the jury may receive. It also keeps the minutes, and an index by witness that can be printed. Both can be downloaded as CSV.

It runs in the browser, and sends nothing anywhere. It's written in Stet, whose pages are experimental, and it has been tried only in Chromium.

## Run it, and get a jury list

You need Stet, and Node 22.15 or later. Run this in the project's folder, and open the address that it prints.

    stet run --watch

The first visit opens a made-up trial to practice on. These steps replace it with a small case of your own.

1. Click **Start your own case**, type "Ames v. Bell" as the case name, and click **Start**.
2. Click **Paste a list**, paste these lines, and click **Add 2 exhibits**. Each has a mark, a description and a page count.

       P-1, Lease, 4
       P-2, Text messages, 6

3. Click **Call a witness**, type "Ann Ames", and click **Takes the stand**.
4. Open P-1, and tap **Identified**, **Offered** and **Admitted**.
5. Open P-2, and tap **Identified** and **Offered**. Type "1-4" in **Only these pages**, and tap **Admitted**.
6. Click **Plaintiff rests…**. The page warns that P-2's pp. 5–6 were offered with no ruling. Tap **Excluded** there, and then **Plaintiff rests**.
7. Open **Jury list**, which you can print or download as CSV. It has 8 pages in 2 exhibits, after 9 entries.

| Exhibit | Description | Pages | Count |
|-|-|-|-|
| P-1 | Lease | pp. 1–4 | 4 |
| P-2 | Text messages | pp. 1–4 | 4 |

Beside the list, and never printed, is what to keep out of the jury room. Here that's P-2's "Excluded pp. 5–6". Press `?` to see the keyboard shortcuts.

The browser holds one case, of up to about 5 MB, and clearing its data erases that case. So use **Case → Download a backup** each day.

## What's proved

These rules are proved for every record. Reading what you type, and showing the answers, are only tested. "Never" lasts until you replace the case with a backup or a new one.

- **The jury list is exact.** A page is on it if and only if it was admitted, it hasn't been struck or excluded since, and the judge last found each of its conditions "satisfied" or "lifted" for that page. Void entries don't count, and an exhibit with no such page isn't named.
- **Nothing is admitted by silence.** Recording an entry adds no other, and calling a witness or resting changes no exhibit. The record takes any admission, and any strike of pages in evidence.
- **A replaced version is never beside its replacement.** Each exhibit is listed at most once, in the version that the judge last ordered. That's the original, or a copy that was tendered and not refused. The copies to keep out are exactly the others.
- **One count of entries has one jury list.** The count in "after N entries" never falls. Until it rises, the list keeps its marks, versions, descriptions, pages and limits, though the caption can change.
- **An exhibit's loose ends are exact,** and each has just its own pages. They are an unanswered objection, a copy that awaits an order, an open condition, a sustained objection to pages still in evidence, an offer with no ruling, a reserved ruling, and pages that were only identified. It's also proved which sides an exhibit concerns, and which loose ends to ask about before printing.
- **A tap keeps to its pages.** None of the nine main buttons covers a page beyond those chosen. With none chosen, they admit only pages on offer.
- **It takes a yes to restore an original, or to admit a page that was kept out.** Such a page is out of evidence, and was excluded, struck or under a sustained objection since it was last admitted. "On condition" doesn't open its form for one until you confirm. The proof goes by the exhibit as it was when you tapped, and doesn't cover Undo or Void.
- **A [limit](#limits) is beside its own exhibit, word for word as it was last saved.** It cites just those of its admission's pages that the jury gets. Each limit with such a page is listed once, in the order of the admissions, and a void admission's never is, even if another entry admits those pages. Any admission that isn't void takes a limit, and no other entry does. Saving one moves no page, and nothing else changes its words.
- **A [group](#groups) entry records exactly what was read back,** or else nothing. Its lines are numbered in turn, with one time and witness. In each exhibit, a button covers what it would there alone, except that an admission leaves out pages that stand ruled against. The record checks on every call that a group admits no such page and does nothing with a redacted copy, and it takes any other admission.
- **A [void](#voids) touches only what it names, and takes a yes, except by Undo.** The record refuses it, whole, only if there's no such entry or a later entry answers one. What it would change on the jury list is worked out exactly, for every exhibit. After the yes, it's made only if it still does just that, which is checked on every call.
- **No change gives an exhibit another's [mark](#exhibits-and-marks),** even with other leading zeros, and an exhibit can always keep its own. Adding an exhibit is refused only for a mark that's taken. An edit is refused only for that, or for too few pages for the exhibit's entries. Removing an exhibit takes only that one, and only if it has no entries.
- **No ruling is erased or rewritten,** and a void one is never revived. An edit, a note or a corrected name changes only what it names, and moves no page on or off the jury list. An entry always keeps the mark that it was made under.
- **Corrections are minuted.** Each voided entry gets one line, and so does each change to a limit. So does an edit to an exhibit that has an entry, even a void one, and that line has the old and new details. A refused change, a Save that changes nothing, a second void and an edit to any other exhibit get none. Such a line is never voided, lost or changed.
- **An untouched backup opens** as the very record that was written. Every change also keeps the rules that are [checked when a record is opened](#saving-and-backups).

## What's only tested

- Showing, printing and downloading every list is only tested. That includes page counts and totals, who's on the stand, and that no note reaches the jury's sheet or its CSV. Paper is tested by reading back Chromium's PDFs, with its default settings.
- Reading typed pages, limits, pasted lists, marks and ranges is only tested. The proofs take on trust which pages a run such as 2–4 has, and which spellings are one mark.
- Tests check that each button and form records what it says, for the right entry or group, on all the pages that it should. They also check that a card's buttons keep to the chosen pages, and which entries the record takes besides admissions and strikes.
- The words of every question are only tested, and so are the pages that it names, apart from a void's. Even there, looking up which pages a copy blacks out is only tested. So are the warning before a side rests, and asking before Print, Download CSV, opening an older backup, or admitting again a page that's still in evidence.
- For groups, tests cover gathering the exhibits into a read-back, refusing one that's out of date, the cards, the reasons for leaving an exhibit out, and the order of the lines.
- Saving the record, downloading and choosing a backup, and refusing a damaged one are only tested. So is working in two tabs at once.

Over random hearings, tests also compare the jury list and its limits with a plain model, group entries with the same lines entered singly, and the question before a void with the jury lists from before and after it.

## The other rules

### Rulings

- To limit an entry to some pages, tap or type them first. Each button, or else its card, says which pages it would cover. They stay chosen after a tap, so that a second tap can't fall on the others.
- An answer to an objection covers all of its pages, whichever are chosen, and moves none. So "Overruled" doesn't admit, and "Sustained" doesn't exclude or strike. An offer stays a loose end until it has its own ruling.
- To admit pages that nobody offered, as on a stipulation, choose them first. Reserved pages are ruled on from their card, or by choosing them.
- Pages in evidence can be struck, but not withdrawn or excluded.
- A condition holds its pages until the judge finds it satisfied or lifts it, even if they're struck, or admitted again without it. A finding covers just the pages that it names. It isn't an admission, so it releases a page that's still in evidence after a sustained objection, and that stays a loose end.
- The question about a page that was ruled against is asked even if the page has been offered again, or is still in evidence. "Sustained in part" doesn't say which pages it's about, so it counts against them all. Only "Stays admitted" doesn't ask, since its card is that question.

### Loose ends

- **Loose ends** lists what's unsettled, with a button for each way to settle it.
- A side may rest with loose ends, after a warning, since the clerk records the trial and doesn't run it. Its loose ends are those on its own exhibits, joint ones, and any that it offered or objected to. Resting empties the witness stand.
- The jury's sheet and its CSV say nothing of loose ends, since the jury may see them. Instead, its Print and Download CSV ask first while any remains, other than "Identified, but never offered". The question names each with its exhibit and pages, and is never printed. Neither answer records anything.

### Exhibits and marks

- **Add** takes one exhibit, or a pasted list. A mark is P, D or J and up to eight digits, letters or dots. An exhibit has up to 9,999 pages.
- One party's whole-numbered marks are the same if they differ only by leading zeros. So P-01 is P-1, but P-01A isn't P-1A. A mark is shown as it was entered, and either spelling chooses it or finds it.
- An older record may have both P-1 and P-01. Each is then chosen by its own spelling, and can be edited. A third spelling chooses neither, and neither can be given one.
- The minutes, their CSV and an exhibit's history show the mark that each entry was made under. Everything else uses the present one.
- Numbers are typed without commas. "1,200" is refused where it could be one page or two. So is a pasted line whose count could be a year or the end of such a number, until its description is in quotes. Any other number after a line's last comma is taken as its count.

### Redacted copies

- A copy's mark adds -R1, -R2 and so on to its exhibit's. It inherits the original's rulings, page for page, once the judge's order substitutes it. Until then, the original stays on the jury list. An order covers the whole copy, whichever pages are chosen.
- A copy warns, on its form and while it awaits an order, of any page that the copy in force blacks out and it doesn't.
- The question before restoring an original names the pages that it would uncover. The replaced copy comes back only if that entry is voided, or it's tendered again under a new number.
- A copy with different pagination has to be listed as a new exhibit. The page doesn't know that it's a replacement, so you have to strike the old one.

### Limits

If an exhibit comes in for one purpose only, give its admission a limit, from that entry's menu in the exhibit's history. The same menu rewords it, and saving it blank removes it.

- A limit belongs to one admission, with or without a condition, so each of a group's lines has its own. It isn't a condition, and makes no loose end.
- It's one line of up to 200 characters, without the spaces around it. An accent that's typed apart from its letter counts as another.
- The jury list gives each limit a line under its exhibit's description. The CSV's last column joins them with "; ".
- A limit doesn't lapse if its pages are admitted again, even after a strike, or if a redacted copy is substituted.

### Groups

To enter one thing for many exhibits, tick them in the Courtroom, or type marks and ranges such as "P-7 to P-11, D-2 except P-9". The buttons then work on all of them, and each entry is read back before it's recorded.

- A range is written "P-7 to P-11", "P-7 through P-11" or "P7-11". It runs upward between two different listed, whole-numbered marks of one party, and takes only whole numbers. The page names any exhibit that it passes over, and any number with no exhibit.
- All that follows "except" is taken out, and has to have been chosen. While anything typed is wrong, a sentence says what, and nothing can be entered. For a copy's mark, such as P-4-R1, it gives the exhibit's own mark to type.
- Ticking rewrites what's typed. So does the button that chooses what was identified with the witness on the stand, which replaces the group.
- The group stays chosen until it's cleared or one exhibit is opened, but not through a reload. "All pages" is then turned off, as it is by Escape.
- A button acts as if no page were chosen, or every page if "All pages" is on. For particular pages, a redacted copy or a page that was ruled against, open the exhibit alone.
- Unless the clerk says otherwise, an offer is by the side of the group's first exhibit. An objection is by the opponent of whoever offered the last of its exhibits that has an offer.
- Open objections with the same side and grounds share a card, in whatever order the grounds were ticked. So do open conditions with the same terms, but no other loose ends. Each gets its own answer, but Struck makes one line for an exhibit, even if two of the card's conditions hold it.
- Confirming records nothing if the marks, pages, objections or conditions that it would cover have changed since the read-back. That includes a new exhibit inside a typed range, if it would be covered.
- The lines follow the list's order, and name whoever is on the stand as the clerk confirms. The minutes, their CSV and an exhibit's history show which were entered together. A group entry of one line is an ordinary entry.

### Voids

A mistake is voided from **Minutes** or from its exhibit's history, and stays there crossed out. That can't be undone, but the entry can be made again.

- Undo voids the latest entry, with all of its group. It asks nothing, though it can put a page or an original back on the jury list. Later, a line can be voided alone, or with all of its group's lines that aren't void yet.
- The question before a void begins with how the jury list would change, or says that it wouldn't. It names the pages that would be added or taken off, a copy that would take another's place with the pages that this would uncover, and the words of any limit that would go while some of its pages stay.
- It speaks only of what the jury gets. So it doesn't name a copy of an exhibit that's off the list, an uncovered page that's kept out, or a limit that would come or go along with its pages.
- If a later entry answers the one that's to be voided, the question says so. Void the answer first.

### The minutes

- A correction's line counts in "after N entries", but isn't a ruling, and changes neither who's on the stand nor who has rested. Voids and edits from before corrections were minuted have no line.
- Notes, witnesses' names and the caption are corrected in place, with no line. Giving a witness another's name makes them one for good, and asks first.

### Two tabs

Tabs in one browser share the record. If another tab changes it while a form or a question is open, these rules apply.

- An admission is refused if a page that it hadn't asked about has been ruled against.
- An original isn't restored if the pages that it would uncover have changed.
- A case isn't replaced if its record has changed at all.
- Print and Download CSV ask again if there's a new loose end.
- If both tabs edit the same caption, exhibit, note or limit, the later Save replaces every field of that form.

### On the screen, on paper and in CSV

- Long text wraps, within a word if it has to. The jury list and the index print all of every cell, on Letter and A4. On a screen from 1,024 pixels wide, they and the minutes keep every column in sight.
- Each row of the jury list and of the index stays on one sheet, which holds about 50 lines under its column headings. A row that's taller than that is split, and its mark is on only one of the parts.
- Each CSV file begins with a byte order mark, so that Excel reads it as UTF-8. A backup doesn't. In any cell, a ' is added before a sign that a spreadsheet could take for a formula's, so "Texts,@voss" becomes "Texts,'@voss".

### Saving and backups

- Work in the sample is replaced without a question, along with any exhibits that were added, unless its caption has been edited.
- If the saved record can't be read, the page says so, and its text can still be downloaded from **Case**.
- A backup has a checksum, and is refused as damaged if anything recorded in it has changed. The case in the browser then stays as it was.
- A backup from before there were checksums opens after a question that says that it can't be checked. It keeps its jury list and its count of entries. It's refused if its runs of pages overlap.

A backup or a saved record isn't opened unless it keeps these rules, which are in [soundness.stet](site/src/rules/soundness.stet) and [trial.stet](site/src/rules/trial.stet).

- The minutes are numbered from 1, in order, with no gap or repeat. No two exhibits have marks that are spelled alike. A line's number is within those of its group.
- An entry that isn't void names only pages that its exhibit has.
- An answer, a finding or an order on a copy follows the objection, condition or tender that it's about. An objection or a copy has one at most, and copies are numbered in turn.
- A limit is on an admission, and is no longer than its form allows.
- A page is struck only after an admission, and isn't offered, withdrawn, reserved or excluded between the two.

They say nothing of times, the order of calls and rests, what else a correction's line says, or that an offer came before a reserved ruling or a withdrawal.

## Known limits

- A new exhibit's page count starts at 1. Raising it later admits no more pages, and makes no loose end.
- "All pages" admits a withdrawn exhibit with its group, and the read-back doesn't say that it was withdrawn.
- The browser's own Print command doesn't ask about loose ends.
- The checksum is a CRC-32, which catches accidents and not forgers. The browser's saved record and an older backup have none, so damage there that keeps the rules above goes unnoticed, and can change the jury list.
- Opening a backup goes back to its count of entries, so the numbers after it are used again.
- After a failed save, two tabs can hold different records, and only the one that failed warns.
- Correcting an entry's witness changes the index under the same count of entries.
- The minutes' times are in the computer's time zone, which isn't named.
- A void's or a limit's line in the minutes has no mark.
- A run of pages can wrap after its dash.
- A very long exhibit is slow. With 9,999 pages and 300 entries, an entry took about three seconds, and Undo up to five. In a trial of 500 exhibits and 3,000 entries, an entry or a limit took a quarter of a second at most, and one for all 500 took a third. The checks on opening a record took half a second at 24,000 entries.

## The code

    stet prove --thorough
    stet test --thorough --scripts  # some tests need Chromium
    stet release                    # writes the site to site/dist

The program is in site/src.

- rules/ has the record, in trial.stet, and all that's worked out from it. It has no vars or views.
- The claims there are written in the words of three files that never run. law.stet describes one record, changes.stet compares it before and after a change, and same_list.stet says when two have the same jury list. app.stet claims what takes a yes.
- court.stet saves the trial, desk.stet has what the clerk is looking at, and views/ draws them.
- Page tests share the helpers in clerk.tests, and the others share rules/helpers.tests. old_backups/ has backups from earlier releases, oldest first, which have to go on opening.

test/paper.mjs prints the built page, since a page test has no sheets of paper.

The page uses Stet's look, icons, data table, uploads, dialogs, toasts, tabs, menus, tooltips, shortcuts and combobox. It leaves these parts that might fit:

- extra/panes isn't used, since the exhibit list has to become a strip on a phone.
- MultiSelect isn't, since an objection's grounds are quicker to tick than to type, and its chips can't hold a group's ranges and exceptions.
- A read-back isn't a data table, since it's to be read out whole, and never sorted, searched or paged.
- extra/undo isn't used, since a court record should keep its corrections, and not go back to an earlier copy.
