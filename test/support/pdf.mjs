// Reads a tagged PDF as Chromium writes one, and keeps only the letters that get onto the paper.
import { inflateSync } from "node:zlib";

// Gives the text of each sheet, and the cells of each table row. Spaces are left out, since a line
// may wrap anywhere. A row also has the height of its text on each sheet that it's on, in inches.
export function readPdf(bytes) {
  const objects = new Map();
  for (const [, id, body] of bytes.toString("latin1").matchAll(/^(\d+) 0 obj\n(.*?)\nendobj/gms)) {
    objects.set(id, body);
  }

  const pageIds = [...objects.keys()].filter((id) => /\/Type \/Page\n/.test(objects.get(id)));
  const marked = new Map(pageIds.map((id) => [id, readSheet(objects, id)]));
  const kidsOf = (id) => objects.get(id).match(/\/K (\[.*?\]|<<.*?>>|\d+(?: 0 R)?)/s)?.[1] ?? "";

  // A kid is another element, or else some marked text on this element's sheet or on another.
  function lettersOf(id) {
    const kids = kidsOf(id).matchAll(/\/Pg (\d+) 0 R\s+\/MCID (\d+)|(\d+) 0 R|(\d+)/g);
    return [...kids].flatMap(([, otherPage, otherMark, element, mark]) => {
      if (element) return lettersOf(element);
      const page = otherPage ?? reference(objects.get(id), "Pg");
      return marked.get(page).filter((letter) => letter.mark === (otherMark ?? mark));
    });
  }

  const rows = [...objects.keys()]
    .filter((id) => /\/S \/TR\n/.test(objects.get(id)))
    .map((id) => [...kidsOf(id).matchAll(/(\d+) 0 R/g)].map(([, cell]) => lettersOf(cell)))
    .map((cells) => ({
      cells: cells.map(textOf),
      heights: [...Map.groupBy(cells.flat(), (letter) => letter.pageId).values()].map(heightOf),
    }));

  return { rows, sheets: [...marked.values()].map(textOf) };
}

function textOf(letters) {
  return letters.map((letter) => letter.text).join("");
}

function heightOf(letters) {
  const levels = letters.map((letter) => letter.y);
  return (Math.max(...levels) - Math.min(...levels)) / 72;
}

function reference(body, key) {
  return body.match(new RegExp(`/${key} \\[?(\\d+) 0 R`))[1];
}

function streamOf(body) {
  const packed = body.slice(body.indexOf("stream\n") + "stream\n".length);
  return inflateSync(Buffer.from(packed, "latin1")).toString("latin1");
}

// A sheet's letters, each with the mark of its element. Chromium scales them, but doesn't turn them.
function readSheet(objects, pageId) {
  const page = objects.get(pageId);
  const letters = [];
  const saved = [];
  let state = { scale: [1, 1], shift: [0, 0], clips: [] };
  let [mark, font, size, line, box] = [];
  const onPaper = (point) => point.map((at, axis) => at * state.scale[axis] + state.shift[axis]);
  const isShown = (point) =>
    state.clips.every(([from, to]) =>
      onPaper(point).every((at, axis) => Math.abs(2 * at - from[axis] - to[axis])
        <= Math.abs(to[axis] - from[axis])));

  for (const step of streamOf(objects.get(reference(page, "Contents"))).split("\n")) {
    const numbers = step.split(" ").map(Number);
    if (step === "q") saved.push(state);
    if (step === "Q") state = saved.pop();
    if (step.endsWith(" cm")) {
      const scale = [state.scale[0] * numbers[0], state.scale[1] * numbers[3]];
      state = { ...state, scale, shift: onPaper(numbers.slice(4, 6)) };
    }
    if (step.endsWith(" re")) {
      const [x, y, width, height] = numbers;
      box = [onPaper([x, y]), onPaper([x + width, y + height])];
    }
    if (/^W\*? n$/.test(step)) state = { ...state, clips: [...state.clips, box] };
    mark = step.match(/\/MCID (\d+)/)?.[1] ?? (step.includes("/Artifact") ? "repeated" : mark);
    if (step.endsWith(" Tf")) {
      font = readFont(objects, objects.get(reference(page, step.split(" ")[0].slice(1))));
      size = numbers[1];
    }
    if (step.endsWith(" Tm")) line = numbers.slice(4, 6);
    if (/ Td( |$)/.test(step)) line = [line[0] + numbers[0], line[1] - numbers[1]];

    let x = line?.[0];
    for (const code of step.match(/<(\w+)> Tj/)?.[1].match(/..../g) ?? []) {
      const glyph = parseInt(code, 16);
      const width = (size * (font.widths.get(glyph) ?? font.usualWidth)) / 1000;
      const text = font.letters.get(glyph).normalize("NFKC").trim();
      const middle = [x + width / 2, line[1] - size / 3];
      if (text && isShown(middle)) letters.push({ text, mark, pageId, y: onPaper(middle)[1] });
      x += width;
    }
  }

  return letters;
}

function readFont(objects, font) {
  const letters = new Map();
  const table = streamOf(objects.get(reference(font, "ToUnicode"))).split("endcodespacerange")[1];
  for (const [, first, last, code] of table.matchAll(/^<(\w+)> (?:<(\w+)> )?<(\w+)>$/gm)) {
    const [from, to] = [first, last ?? first].map((hex) => parseInt(hex, 16));
    for (let glyph = from; glyph <= to; glyph++) {
      const units = code.match(/..../g).map((hex) => parseInt(hex, 16) + glyph - from);
      letters.set(glyph, String.fromCharCode(...units));
    }
  }

  // Widths come as "first [width width …]" or as "first last width".
  const widths = new Map();
  const metrics = objects.get(reference(font, "DescendantFonts"));
  const listed = metrics.match(/\/W \[(.*)\]/)?.[1] ?? "";
  for (const [, first, each, last, width] of listed.matchAll(/(\d+) (?:\[(.*?)\]|(\d+) (\S+))/g)) {
    const run = each?.split(" ") ?? Array(last - first + 1).fill(width);
    run.forEach((value, at) => widths.set(Number(first) + at, Number(value)));
  }

  return { letters, widths, usualWidth: Number(metrics.match(/\/DW (\S+?)>*$/m)[1]) };
}
