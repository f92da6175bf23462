#!/usr/bin/env node
// Prints the jury list and the index to PDFs, on Letter and on A4, and reads them back.
import assert from "node:assert/strict";
import { test } from "node:test";
import { papers, withPage } from "./support/chromium.mjs";
import { readPdf } from "./support/pdf.mjs";

const squeezed = (text) => text.replace(/\s/g, "");

// Each row has to be printed once, in its turn, with all of every cell.
async function expectPrinted(page, screen, expected, words = []) {
  await page.click(screen);
  for (const paper in papers) {
    const { rows, sheets } = readPdf(await page.print(paper));
    const body = rows.filter((row) => row.cells[0] !== "Exhibit");
    assert.deepEqual(
      body.map((row) => row.cells),
      expected.map((cells) => cells.map(squeezed)),
    );
    for (const text of words) assert.ok(sheets.join("").includes(squeezed(text)), text);
  }
}

const fileName =
  "Email_from_Voss_to_accountant_20250309_RE_FW_codicil_draft_v2_FINAL_BATES_VOSS000123_VOSS000140_native_reviewed_by_counsel_and_produced_again.pdf";

for (const title of [fileName, fileName.slice(0, 100), fileName.slice(0, 130)]) {
  test(`a word of ${title.length} letters takes nothing off the paper`, () =>
    withPage(async (page) => {
      await page.click("Open P-1", "More for this exhibit", "Edit…");
      await page.type("Description", title);
      await page.click("Save");

      const [codicil, letters, texts, doctor] = [
        "Disputed codicil, March 2025",
        "Letters from Edith to her sister Ruth",
        "Text messages, Edith and Julian Voss",
        "Letter from Edith to her doctor",
      ];
      await expectPrinted(page, "Jury list", [
        ["P-1", title, "pp. 1–6", "6"],
        ["P-2", codicil, "pp. 1–2", "2"],
        ["P-3-R1", letters, "pp. 1–8", "8"],
        ["P-4-R1", texts, "pp. 1–6", "6"],
        ["D-1", doctor, "pp. 1–2", "2"],
        ["J-1", "Agreed timeline", "pp. 1–3", "3"],
      ], ["27 pages in 6 exhibits"]);
      await expectPrinted(page, "By witness", [
        ["P-1", title, "pp. 1–6", "pp. 1–6", "pp. 1–6", "pp. 1–6"],
        ["P-3", letters, "pp. 1–9", "pp. 1–9", "pp. 1–9", "pp. 1–8 of P-3-R1"],
        ["P-5", "Care home visitors' book", "pp. 1–4", "pp. 1–4", "pp. 1–4", "—"],
        ["D-1", doctor, "pp. 1–2", "pp. 1–2", "pp. 1–2", "pp. 1–2"],
        ["P-2", codicil, "pp. 1–2", "pp. 1–2", "pp. 1–2", "pp. 1–2"],
        ["P-3", letters, "pp. 2–5, 9", "—", "—", "pp. 1–8 of P-3-R1"],
        ["P-4", texts, "pp. 1–12", "pp. 1–12", "pp. 1–6", "pp. 1–6 of P-4-R1"],
        ["P-6", "Unsigned letter to the bank", "p. 1", "—", "—", "—"],
        ["J-1", "Agreed timeline", "—", "—", "pp. 1–3", "pp. 1–3"],
      ]);
    }));
}
