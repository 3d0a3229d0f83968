// Reads the text out of a PDF that Chromium wrote. It knows no other kind.
import { inflateSync } from "node:zlib";

// Returns each run of text, with its sheet, its size and where it starts, in points.
export function textRuns(pdf) {
  const file = pdf.toString("latin1");
  const objects = new Map([...file.matchAll(/^(\d+) 0 obj\n(.*?)\nendobj/gms)].map(it => [it[1], it[2]]));
  const linked = (object, name) => objects.get(object.match(new RegExp(`/${name} (\\d+) 0 R`))[1]);
  const runs = [];

  function read(owner, content, matrix, sheet) {
    const saved = [];
    let operands = [], letters, size, run;
    for (const [token] of unpack(content).matchAll(/<<.*?>>|<\w*>|[^\s<[\]]+/gs)) {
      if (!/^[A-Za-z]/.test(token)) {
        operands.push(token);
        continue;
      }

      if (token == "q") saved.push(matrix);
      if (token == "Q") matrix = saved.pop();
      if (token == "cm") matrix = times(operands.map(Number), matrix);
      if (token == "Do") {
        const form = linked(owner, operands[0].slice(1));
        if (form.includes("/Subtype /Form")) read(form, form, matrix, sheet);
      }
      if (token == "Tf") {
        letters = lettersOf(unpack(linked(linked(owner, operands[0].slice(1)), "ToUnicode")));
        size = Number(operands[1]);
      }
      if (token == "Tm") {
        const [scale, , , , x, y] = times(operands.map(Number), matrix);
        runs.push(run = { text: "", sheet, size: size * scale, x, y });
      }
      if (token == "Tj" || token == "TJ") run.text += operands.filter(it => it[0] == "<").map(letters).join("");
      operands = [];
    }
  }

  const sheets = [...objects.values()].filter(it => it.startsWith("<</Type /Page\n"));
  sheets.forEach((it, sheet) => read(it, linked(it, "Contents"), [1, 0, 0, 1, 0, 0], sheet));
  return runs;
}

function unpack(object) {
  const packed = object.slice(object.indexOf("stream\n") + "stream\n".length, -"\nendstream".length);
  return inflateSync(Buffer.from(packed, "latin1")).toString("latin1");
}

function times([a, b, c, d, e, f], [g, h, i, j, k, l]) {
  return [a * g + b * i, a * h + b * j, c * g + d * i, c * h + d * j, e * g + f * i + k, e * h + f * j + l];
}

// From a font's map, makes a function that turns a string of its glyphs into text.
function lettersOf(map) {
  const letters = new Map(), hex = text => parseInt(text, 16);
  const body = map.slice(map.indexOf("endcodespacerange"));
  for (const [, first, last = first, start] of body.matchAll(/^<(\w+)> (?:<(\w+)> )?<(\w+)>$/gm)) {
    for (let glyph = hex(first); glyph <= hex(last); glyph++) {
      letters.set(glyph, String.fromCharCode(...start.match(/..../g).map(it => hex(it) + glyph - hex(first))));
    }
  }

  const glyph = map.includes("<0000> <FFFF>") ? /\w{4}/g : /\w{2}/g;
  return glyphs => glyphs.match(glyph).map(it => letters.get(hex(it)) ?? "").join("").normalize("NFKC");
}
