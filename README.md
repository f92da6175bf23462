# Courtroom Exhibit Tracker

A clerk's live record of which exhibits were shown, challenged and admitted, ending in an exact list of the pages that the jury may receive. It runs in the browser, and sends nothing anywhere.

It's written in Stet, whose pages are experimental. It has been tried only in Chromium.

## Using it

The first visit opens a made-up trial to practice on. **Start your own case**, and paste counsel's exhibit list or add exhibits one by one.

- **Courtroom.** Call a witness, open an exhibit, and tap what happens. To limit an entry to some pages, tap or type them first. Each button says which pages it would cover, or else its card does. An answer to an objection, or an order on a copy, isn't limited in that way. Press `?` for the keys.
- **A group.** To enter one thing for many exhibits, tick them in the Courtroom, or type marks and ranges such as "P-7 to P-11, D-2 except P-9". The buttons then work on all of them, and each entry is read back before it's recorded.
- **A limit.** If an exhibit comes in for one purpose only, give its admission a limit, from that entry's menu in the exhibit's history. The jury list carries it. Notes never reach the jury.
- **Loose ends** lists what's unsettled, with a button for each way to settle it. A side's own are shown when it goes to rest.
- **By witness** and **Jury list** can be printed, or downloaded as CSV. Beside the jury list, and never printed, is what to keep out of the room.
- **Minutes** has every entry. A mistake is voided, after a question that says how the jury list would change, and stays there crossed out. Each void has a line of its own, and so does each change to a limit, and each edit to an exhibit that's in the minutes.

The browser holds one case, of up to about 5 MB. Use **Case → Download a backup** each day, since clearing the browser's data erases it. If the saved record ever can't be read, the page says so, and its text can still be downloaded from **Case**.

A backup has a checksum, and is refused as damaged if anything recorded in it has changed. The case in the browser then stays as it was. That has two limits:

- **It catches accidents, and not forgers.** Anyone who edits a backup can work out its new checksum, which is a CRC-32.
- **It doesn't cover the browser's own saved record.** Damage there goes unnoticed unless it breaks one of the record's rules below.

A backup from before there were checksums opens after a yes to a question that says that it can't be checked. It keeps its jury list and its count of entries.

## The rules, and what's proved

These rules are proved of every record, and of the lists that are worked out from it. Reading what you tap or type, and putting those lists on the screen, on paper and in CSV, are [only tested](#whats-only-tested). Where a rule says that something is never lost or changed, that lasts until you replace the case with a backup or a new one. [law.stet](site/src/rules/law.stet) states the rules for the prover.

### The jury list

- **The jury list is exact.** A page is on it if and only if it was admitted, it hasn't been struck or excluded since, and the judge last found each of its conditions "satisfied" or "lifted" for that page. Void entries don't count. An exhibit with no such page isn't named.
- **A replaced version is never beside its replacement.** Each exhibit is listed at most once, in the version that the judge last ordered: the original, or a copy that was tendered and not refused. The copies to keep out are exactly the others. A copy that you list as a new exhibit isn't known to be a replacement, so you have to strike the old one.
- **Nothing is admitted by silence.** Each page on the list has an entry that admits it, and one that clears each of its conditions. Recording an entry adds no other, and calling a witness or resting changes no exhibit. The record takes any admission, and any strike of pages in evidence.
- **A limit is word for word what was last saved, and is beside its own exhibit.** It cites just those of its admission's pages that the jury gets. Each limit with such a page is listed once, in the order of the admissions. Voiding an admission takes its limit off the list, even if another entry still admits those pages.
- **Saving a limit moves no page, and nothing else changes its words.** So no note or later admission gives, rewords or removes one. The record takes a limit on any admission that isn't void, and on no other entry.
- **One count of entries has one jury list.** The count in "after N entries" never falls. Until it rises, the list keeps its marks, versions, descriptions, pages and limits, though the caption can change. Opening a backup goes back to its count, so the numbers after it are used again.

### Warnings and questions

- **An exhibit's loose ends are exact.** Each of these is listed with just its own pages, and nothing else is: an unanswered objection, a copy that awaits an order, an open condition, a sustained objection to pages still in evidence, an offer with no ruling, a reserved ruling, and pages that were only identified. Which sides an exhibit concerns is proved too, and so is which of its loose ends to ask about before the jury list is printed or downloaded.
- **A page that was kept out isn't admitted without a yes.** That's a page that's out of evidence, and was excluded, struck or under a sustained objection since it was last admitted. "Admitted" doesn't record it, and "On condition" doesn't open its form, until you confirm. The proof goes by the exhibit as it was when you tapped.
- **An order that restores an original isn't recorded without a yes.**
- **Nothing is voided without a yes, except by Undo.**
- **What a void would change on the jury list is worked out exactly:** the pages added and taken off, a copy that takes another's place, the pages that it uncovers, and each limit that goes while some of its pages stay. No exhibit that changes is left out. After the yes, the void is made only if it does just that, which is checked on every call. Putting it in words, and looking up which pages a copy blacks out, are only tested.

Undo and Void don't ask those two questions. Void has [its own](#voids), and Undo asks nothing, though taking back a strike or a substitution can put a page or an original back on the jury list.

### Taps and groups

- **A tap keeps to its pages.** None of the nine main buttons covers a page beyond those chosen. With none chosen, they admit only pages on offer.
- **A group entry records exactly what was read back:** all of its lines or none, and nothing on any other exhibit. They're numbered in turn, with one time and witness.
- **A group entry never admits a page that stands ruled against,** and never tenders or rules on a redacted copy. The record checks that on every call, and takes any other admission. In each exhibit, a button covers just what it would there alone, except that an admission leaves out those pages.

### Corrections and backups

- **No ruling is erased or rewritten,** and a void one is never revived.
- **A void touches only what it names.** That's one entry, or all of a group's lines that still stand. It's refused, whole, only if there's no such entry or a later entry answers one of them.
- **An edit, a note or a corrected name moves no page on or off the jury list,** and changes nothing but what it names. An edit is refused only for a mark that's taken, or too few pages for the exhibit's entries. Removing an exhibit takes only that one, and only if it has no entries.
- **No change gives an exhibit another's mark,** even with other leading zeros. Adding one is refused only for that. An exhibit can always keep the mark that it has. Which spellings are one mark, and choosing an exhibit by either, are only tested.
- **Corrections are minuted.** Each voided entry gets one line, and so does each change to a limit. So does an edit to an exhibit that's in the minutes, with the old and new details. A refused change, a Save that changes nothing, a second void and an edit to any other exhibit get none. Such a line is never voided, lost or changed, and an entry always keeps the mark that it was made under.
- **An untouched backup opens** as the very record that was written, so its minutes and jury list are the same.

### What's checked when a record is opened

The record also keeps the rules in [soundness.stet](site/src/rules/soundness.stet). They're proved of every change, and **checked at run time** as a backup or the saved record is read. One that breaks them isn't opened.

- The minutes are numbered from 1, in order, with no gap or repeat. No two exhibits have marks that are spelled alike. A line's number is within those of its group.
- An entry that isn't void names only pages that its exhibit has.
- An answer, a finding or an order on a copy follows the objection, condition or tender that it's about. An objection or a copy has one at most, and copies are numbered in turn.
- A limit is on an admission, and is one line of up to 200 characters.
- A page is struck only after an admission, and isn't offered, withdrawn, reserved or excluded between the two.

For the saved record and an older backup, that's the only check, and damage that keeps those rules can change the jury list. The rules say nothing of times, the order of calls and rests, what else a correction's line says, or that an offer came before a reserved ruling or a withdrawal.

### What's only tested

- **Showing and printing:** the jury list, its limits, the loose ends, what to keep out, an exhibit's history, the minutes and the index by witness. That includes page counts and totals, and that no note is on the jury's sheet or in its CSV. Paper is tested by reading back Chromium's PDFs, with its default settings.
- **Reading what's typed:** pages, limits, pasted lists, and a group's marks and ranges. The proofs also take on trust which pages a run such as 2–4 has.
- **Buttons and forms:** that each records what it says, for the right entry or group, and covers all the pages that it should. Also that a card's buttons keep to the chosen pages, and which entries the record takes besides admissions and strikes.
- **Questions:** their words, and the pages that any but a void's name. Also the warning before a side rests, and asking before Print, Download CSV, opening an older backup, or admitting again a page that's still in evidence.
- **Groups:** gathering their exhibits into a read-back, refusing one that's out of date, their cards, the reasons for leaving an exhibit out, and the order of their lines.
- **Keeping the record:** saving, downloading and choosing a backup, and refusing one that has changed, or an older one whose runs of pages overlap.
- **Two tabs at once,** as when one records a ruling while the other has a question or a form open.
- **Who's on the stand.**

The jury list and its limits are also compared with a plain model over random hearings, group entries with the same lines entered singly, and the question before a void with the jury lists from before and after it. A trial of 500 exhibits and 3,000 entries was tried by hand: an entry took up to about a fifth of a second, one for all 500 took a third, and every row printed. With a limit of 200 characters on each exhibit, saving one took a quarter of a second, and every limit printed. The checks add under a tenth of a second to opening that trial, and half a second at 24,000 entries. On one exhibit of 9,999 pages and 300 entries, an entry took about three seconds, and Undo up to five. With 2,000 exhibits, the question before voiding an admission of them all took a sixth of a second, and no printed row was split.

## Other rules that you'd notice

- "Overruled" doesn't admit, and "sustained" doesn't exclude or strike. An offer stays a loose end until it has its own ruling, and so do pages that are still in evidence after a sustained objection.
- "Sustained in part" doesn't say which pages it rules against, so admitting any page of that objection asks first.
- An answer to an objection covers all of its pages, whichever are chosen. It moves no page on or off the jury list.
- A condition doesn't lapse if its pages are admitted again without it. It holds them, even through a strike and a readmission, until the judge finds it satisfied or lifts it. A finding covers just the pages that it names.
- To admit pages that nobody offered, as on a stipulation, choose them first. Reserved pages are ruled on from their card, or by choosing them.
- Chosen pages stay chosen after a tap, so that a second tap can't fall on the others.
- Admitting a page that was excluded, struck or under a sustained objection asks first, with or without a condition, and even if it has been offered again. Only "Stays admitted" doesn't, since its card is that question.
- An admission is refused if, while its dialog is open, another tab records a ruling against a page that it hadn't asked about.
- A case isn't replaced if another tab has changed the record since the clerk was asked.
- Work in the sample is replaced without a question, along with any exhibits that were added, unless its caption has been edited.
- A redacted copy inherits the original's rulings, page for page, once the judge's order substituting it is recorded. Until then the original stays on the jury list, and the copy is a loose end. A copy with different pagination has to be listed as a new exhibit, and the old one struck.
- A redacted copy warns, on its form and while it awaits an order, of any page that the copy in force blacks out and it doesn't.
- Restoring an original asks first, and names the pages that it would uncover. It's refused if another tab has changed those meanwhile. The replaced copy comes back only if that entry is voided, or it's tendered again under a new number.
- The jury's sheet and its CSV say nothing of loose ends, since the jury may see them. Its Print and Download CSV ask first while any remains, other than "Identified, but never offered", and ask again if another tab adds one meanwhile. The question names each with its exhibit and pages, and is never printed. Neither answer records anything. The browser's own Print command doesn't ask.
- If two tabs edit the same caption, exhibit, note or limit, the later Save replaces every field of that form.
- Pages in evidence can be struck, but not withdrawn or excluded.
- An entry that another answers can't be voided until the answer is. Voiding can't be undone, but the entry can be made again.
- A correction's line counts in "after N entries", but isn't a ruling, and changes neither who's on the stand nor who has rested. An exhibit is in the minutes once it has an entry, even a void one.
- The minutes, their CSV and an exhibit's history keep the marks that each entry was made under. Everything else uses the present ones. Voids and edits from before corrections were minuted have no line.
- Notes, witnesses' names and the caption are corrected in place, with no line in the minutes. Giving a witness another's name makes them one for good, and asks first.
- A side may rest with loose ends, after a warning, since the clerk records the trial and doesn't run it. Its loose ends are those on its own exhibits, joint ones, and any that it offered or objected to. Resting empties the witness stand.
- Numbers are typed without commas. "1,200" is refused where it could be one page or two, and so is a pasted line whose count could be a year or the end of such a number, until its description is in quotes. Any other number after a line's last comma is taken as its count.
- A mark is P, D or J and up to eight digits, letters or dots. Redacted copies add -R1, -R2 and so on. An exhibit has up to 9,999 pages, and can be removed only until it's in the minutes.
- One party's whole-numbered marks that differ only by leading zeros are the same mark, so P-01 is taken if P-1 is listed. P-01A and P-1A are two. A mark is shown as it was entered, and either spelling chooses it in a group, or finds it.
- An older record may have both P-1 and P-01. Each is then chosen by its own spelling, and can be edited. A third spelling chooses neither, and neither can be given one.

### Voids

- The question before a void, of one entry or a group, begins with how the jury list would change, or says that it wouldn't. For each exhibit, it names the pages that would be added or taken off, the copy that would take another's place with any pages that this would uncover, and the words of any limit that would go while some of its pages stay.
- It speaks only of what the jury gets. So it doesn't name a copy of an exhibit that's off the list, or an uncovered page that's kept out. Nor does it name a limit that would come or go along with its pages.
- If a later entry answers the one that's to be voided, the question says so, and a yes is refused.
- Nothing is voided if another tab, or Undo, has meanwhile changed what the void would do to the jury list.

### On the screen, on paper and in CSV

- Long text wraps, within a word if it has to. The jury list and the index print all of every cell, on Letter and A4. On a screen from 1,024 pixels wide, they and the minutes keep every column in sight.
- Each row of the jury list and of the index stays on one sheet. **A row that's taller than a whole sheet is split,** and its mark is on only one of the parts. A sheet holds about 50 lines, under its column headings.
- Each CSV file begins with a byte order mark, so that Excel reads it as UTF-8. A backup doesn't.

### Limits

- A limit belongs to one admission, with or without a condition. Each of a group's lines has its own. It isn't a condition, and makes no loose end.
- It's one line of up to 200 characters, without the spaces around it. An accent that's typed apart from its letter counts as another. The same menu rewords it, and saving it blank removes it.
- Giving, rewording or removing a limit adds a line to the minutes, so it raises the count in "after N entries". A Save that changes nothing adds none.
- The jury list gives each limit a line under its exhibit's description, in the order of their admissions. The CSV's last column joins them with "; ". As in any cell, a ' is added before a sign that a spreadsheet could take for a formula's, as in "Texts,@voss".
- A limit is cited with just those of its admission's pages that are on the jury list, and isn't shown while none is. So it never names a page that's struck, or held by a condition.
- A limit doesn't lapse if its pages are admitted again, even after a strike, or if a redacted copy is substituted.
- A void admission's limit counts for nothing, even if another entry admits the same pages. A limit isn't saved if another tab has voided its admission meanwhile.

### Groups

Choosing:

- A range is written "P-7 to P-11", "P-7 through P-11" or "P7-11". It runs upward between two different listed, whole-numbered marks of one party, and takes only whole numbers. The page names any exhibit that it passes over, and any number with no exhibit.
- All that follows "except" is taken out, and has to have been chosen. While anything typed is wrong, a sentence says what, and nothing can be entered.
- A copy's mark, such as P-4-R1, chooses nothing, and the sentence gives the exhibit's own mark to type.
- Ticking rewrites what's typed. So does the button that chooses what was identified with the witness on the stand, which replaces the group.
- The group stays chosen until it's cleared or one exhibit is opened, but not through a reload. "All pages" is then turned off, as it is by Escape.

Entering:

- In each exhibit, a button covers what it would with no page chosen, or with every page if "All pages" is on. Admitted and On condition leave out the pages that were ruled against, which are admitted only with their exhibit open alone. Particular pages and redacted copies are done one exhibit at a time.
- Unless the clerk says otherwise, an offer is by the side of the group's first exhibit. An objection is by the opponent of whoever offered the last of its exhibits that has an offer.
- Open objections with the same side and grounds share a card, in whatever order the grounds were ticked. So do open conditions with the same terms. Each gets its own answer, but Struck makes one line for an exhibit, even if two of the card's conditions hold it. Other loose ends have no card for a group.
- A finding isn't an admission. So, as for one exhibit, Satisfied and Lifted release a page that's still in evidence after a sustained objection, and that stays a loose end.
- Confirming records nothing if the marks, pages, objections or conditions that it would cover have changed since the read-back. That includes a new exhibit inside a typed range, if it would be covered.
- The lines are numbered in turn, in the list's order, with one time and whoever is on the stand as the clerk confirms. The minutes, their CSV and an exhibit's history show which were entered together. A group entry of one line is an ordinary entry.
- Undo voids the whole group entry. Later, a line can be voided alone, or with all of its group's lines that still stand. Each gets its own correction. If a later entry answers any of them, none is voided.

## Known limits

- A new exhibit's page count starts at 1. Raising it later admits no more pages, and makes no loose end.
- "All pages" admits a withdrawn exhibit with its group, and the read-back doesn't say that it was withdrawn.
- After a failed save, two tabs can hold different records, and only the one that failed warns.
- Correcting an entry's witness changes the index under the same count of entries.
- The minutes' times are in the computer's time zone, which isn't named.
- A void's or a limit's line in the minutes has no mark.
- A run of pages can wrap after its dash.

## The code

    stet run --watch                # serves the page
    stet prove --thorough
    stet test --thorough --scripts  # some tests need Chromium
    stet release                    # writes the site to site/dist

In site/src, rules/ has the record and all that's worked out from it, with no vars or views. court.stet saves the trial, desk.stet has what the clerk is looking at, and views/ draws them. test/paper.mjs prints the built page, since a page test has no sheets of paper.

It uses Stet's look, icons, data table, uploads, dialogs, toasts, tabs, menus, tooltips, shortcuts and combobox. It leaves these parts that might fit:

- extra/panes, since the exhibit list has to become a strip on a phone.
- MultiSelect, since an objection's grounds are quicker to tick than to type, and its chips can't hold a group's ranges and exceptions.
- The data table for a read-back, since that's a list to be read out whole, and never sorted, searched or paged.
- extra/undo, since a court record should keep its corrections, and not go back to an earlier copy.
