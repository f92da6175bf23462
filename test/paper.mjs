#!/usr/bin/env node
// Prints the jury list and the index to PDFs, on Letter and on A4, and reads them back.
import assert from "node:assert/strict";
import { test } from "node:test";
import { papers, withPage } from "./support/chromium.mjs";
import { readPdf } from "./support/pdf.mjs";

const squeezed = (text) => text.replace(/\s/g, "");

// In inches: a sheet's margins, the column headings that it repeats, and the space around a row.
const sheetsOwnHeight = 1.5;

// Each row has to be printed once, in its turn, with all of every cell, and on one sheet if it fits.
async function expectPrinted(page, screen, expected, words = []) {
  await page.click(screen);
  for (const paper in papers) {
    const { rows, sheets } = readPdf(await page.print(paper));
    const body = rows.filter((row) => !row.cells[0].startsWith("Exhibit"));
    assert.deepEqual(
      body.map((row) => row.cells),
      expected.map((cells) => cells.map(squeezed)),
    );
    for (const { cells, heights } of body) {
      const fits = heights.reduce((sum, each) => sum + each) <= papers[paper][1] - sheetsOwnHeight;
      assert.ok(heights.length === 1 || !fits, `${cells[0]} is split on ${paper}, in ${screen}`);
    }

    for (const text of words) assert.ok(sheets.join("").includes(squeezed(text)), text);
  }
}

const fileName =
  "Email_from_Voss_to_accountant_20250309_RE_FW_codicil_draft_v2_FINAL_BATES_VOSS000123_VOSS000140_native_reviewed_by_counsel_and_produced_again.pdf";

for (const title of [fileName, fileName.slice(0, 100), fileName.slice(0, 130)]) {
  test(`a word of ${title.length} letters takes nothing off the paper`, () =>
    withPage(async (page) => {
      await page.click("Open P-1", "More for this exhibit", "Edit…");
      await page.type("Description", title);
      await page.click("Save");

      const [codicil, letters, texts, doctor] = [
        "Disputed codicil, March 2025",
        "Letters from Edith to her sister Ruth",
        "Text messages, Edith and Julian Voss",
        "Letter from Edith to her doctor",
      ];
      await expectPrinted(page, "Jury list", [
        ["P-1", title, "pp. 1–6", "6"],
        ["P-2", codicil, "pp. 1–2", "2"],
        ["P-3-R1", letters, "pp. 1–8", "8"],
        ["P-4-R1", texts, "pp. 1–6", "6"],
        ["D-1", doctor, "pp. 1–2", "2"],
        ["J-1", "Agreed timeline", "pp. 1–3", "3"],
      ], ["27 pages in 6 exhibits"]);
      await expectPrinted(page, "By witness", [
        ["P-1", title, "pp. 1–6", "pp. 1–6", "pp. 1–6", "pp. 1–6"],
        ["P-3", letters, "pp. 1–9", "pp. 1–9", "pp. 1–9", "pp. 1–8 of P-3-R1"],
        ["P-5", "Care home visitors' book", "pp. 1–4", "pp. 1–4", "pp. 1–4", "—"],
        ["D-1", doctor, "pp. 1–2", "pp. 1–2", "pp. 1–2", "pp. 1–2"],
        ["P-2", codicil, "pp. 1–2", "pp. 1–2", "pp. 1–2", "pp. 1–2"],
        ["P-3", letters, "pp. 2–5, 9", "—", "—", "pp. 1–8 of P-3-R1"],
        ["P-4", texts, "pp. 1–12", "pp. 1–12", "pp. 1–6", "pp. 1–6 of P-4-R1"],
        ["P-6", "Unsigned letter to the bank", "p. 1", "—", "—", "—"],
        ["J-1", "Agreed timeline", "—", "—", "pp. 1–3", "pp. 1–3"],
      ]);
    }));
}

// Opens a case in which one witness identifies each exhibit, which is then offered and admitted.
// An exhibit has a number, a title, runs of pages, and perhaps a redacted copy and a limit.
async function openCase(page, witness, exhibits) {
  const at = "2027-01-08T12:00:00.000Z";
  const proceedings = [{ number: 1, at, step: { called: [witness, "plaintiff"] } }];
  const corrections = [];
  let last = 1;
  const listed = exhibits.map(({ number, title, runs, hasCopy, limit }, index) => {
    const copy = hasCopy ? [{ tendered: 1 }, { substituted: 1 }] : [];
    const history = ["identified", { offered: "plaintiff" }, ...copy, { admitted: null }]
      .map((act) => ({ number: ++last, at, witness, act, pages: { runs } }));
    if (limit) corrections.push({ at, change: { limited: [last, limit] }, number: ++last });
    const mark = { party: "plaintiff", number };
    return { id: index + 1, mark, title, page_count: runs.at(-1).last, history };
  });

  await page.click("Case", "Open a backup…");
  await page.chooseFile(JSON.stringify({
    caption: { title: "Ames v. Bell" },
    exhibits: listed,
    proceedings,
    corrections,
    last_number: last,
    last_id: listed.length,
  }));
  await page.click("Open it anyway");
}

async function expectCasePrinted(witness, exhibits) {
  const [juryList, index] = [[], []];
  for (const { number, title, runs, hasCopy, limit } of exhibits) {
    const [mark, copy] = [`P-${number}`, `P-${number}-R1`];
    const pages = `pp. ${runs.map((run) => `${run.first}–${run.last}`).join(", ")}`;
    const count = runs.reduce((sum, run) => sum + run.last - run.first + 1, 0);
    const description = limit ? `${title} ${pages}: ${limit}` : title;
    juryList.push([hasCopy ? copy : mark, description, pages, `${count}`]);
    index.push([mark, title, pages, pages, pages, hasCopy ? `${pages} of ${copy}` : pages]);
  }

  await withPage(async (page) => {
    await openCase(page, witness, exhibits);
    await expectPrinted(page, "Jury list", juryList, [`in ${exhibits.length} exhibits`]);
    await expectPrinted(page, "By witness", index, [witness]);
  });
}

// Whatever a clerk can type is drawn at any length, in one word or in many.
for (let seed = 1; seed <= 6; seed++) {
  let state = seed;
  const below = (bound) => (state = (state * 48271) % 2147483647) % bound;
  const pick = (...choices) => choices[below(choices.length)];
  const anyText = (longest) =>
    pick("W", "scan_0042", "Re: the will, ").repeat(longest).slice(0, below(longest) + 1).trim();

  test(`every row is printed whole, however long its text (seed ${seed})`, () => {
    const exhibits = Array.from({ length: 30 }, (_, index) => {
      const from = pick(1, 101, 9001);
      return {
        number: `${10 + index}${pick("", "A", "WWWWWW")}`,
        title: anyText(pick(30, 300)),
        runs: Array.from({ length: pick(1, 3, 20) }, (_, at) => ({
          first: from + 10 * at,
          last: from + 10 * at + 2,
        })),
        hasCopy: pick(true, false),
        limit: pick(null, anyText(200)),
      };
    });
    return expectCasePrinted(anyText(200), exhibits);
  });
}

const notice =
  "Only to show that the defendant had notice of the complaint, and not for the truth of anything that it says";

test("a limit is on one sheet with its exhibit", () =>
  withPage(async (page) => {
    const numbers = Array.from({ length: 30 }, (_, at) => at + 1);
    await page.click("Start your own case");
    await page.type("Case name", "Ames v. Bell");
    await page.click("Start", "Add", "Paste a list…");
    await page.type("Exhibit list", numbers.map((n) => `P-${n}, Letter ${n}, 4`).join("\n"));
    await page.click("Add 30 exhibits");
    await page.type("Choose a group", "P-1 to P-30");
    await page.click("All pages", "Admitted", "Record 30 lines");
    await page.click("Open P-20", "Change entry 20", "Limit its purpose…");
    await page.type("The limit, in the judge's words", notice);
    await page.click("Save");

    const limit = (n) => (n === 20 ? `pp. 1–4: ${notice}` : "");
    const expected = numbers.map((n) => [`P-${n}`, `Letter ${n} ${limit(n)}`, "pp. 1–4", "4"]);
    await expectPrinted(page, "Jury list", expected, ["120 pages in 30 exhibits"]);
  }));

function letter(at, title, limit) {
  return { number: `${at + 1}`, title, runs: [{ first: 1, last: 4 }], limit };
}

test("none of 200 rows is split, with a limit on every third", () => {
  const letterAt = (_, at) => letter(at, `Letter ${at + 1}`, at % 3 === 2 ? notice : null);
  return expectCasePrinted("Ada", Array.from({ length: 200 }, letterAt));
});

test("only a row that's taller than a sheet is split, and none of it is lost", () => {
  const titles = [110, 40, 60, 80, 100, 120, 130, 140, 150, 160, 200, 500]
    .map((times) => "Re: the will, and its codicil. ".repeat(times).trim());
  return expectCasePrinted("Ada", titles.map((title, at) => letter(at, title, notice)));
});
