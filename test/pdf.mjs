// Reads the text of a PDF that Chromium has printed. It's no reader of other PDFs.
import { inflateSync } from "node:zlib";

// Returns each page's text, without its spaces.
export function pageTexts(pdf) {
  const file = pdf.toString("latin1");
  const object = (id) => {
    const start = file.indexOf(`\n${id} 0 obj`);
    return file.slice(start, file.indexOf("endobj", start));
  };
  const field = (id, name) => object(id).match(RegExp(`/${name} (\\d+) 0 R`))?.[1];
  const stream = (id) => {
    const bytes = Buffer.from(object(id).match(/stream\n(.*)\nendstream/s)[1], "latin1");
    return inflateSync(bytes).toString("latin1");
  };

  const pages = [...file.matchAll(/(\d+) 0 obj\n<<\/Type \/Page\n/g)].map((found) => found[1]);
  return pages.map((page) => {
    const fonts = new Map([...object(page).matchAll(/\/(F\d+) (\d+) 0 R/g)]
      .map(([, name, id]) => [name, letters(stream(field(id, "ToUnicode")))]));
    let font, text = "";
    for (const [, name, glyphs] of stream(field(page, "Contents")).matchAll(/\/(F\d+) |<(\w+)> Tj/g)) {
      if (name) font = fonts.get(name);
      else text += glyphs.match(/.{4}/g).map((glyph) => font.get(parseInt(glyph, 16))).join("");
    }

    return text.replace(/\s/g, "").normalize("NFKC");
  });
}

// A font's map from glyphs to text. Each of its lines has one glyph or a range, and then the text.
function letters(map) {
  const found = new Map();
  for (const [, first, last = first, text] of map.matchAll(/^<(\w+)> (?:<(\w+)> )?<(\w+)>$/gm)) {
    if (text === "FFFF") continue;
    const codes = text.match(/.{4}/g).map((code) => parseInt(code, 16));
    for (let glyph = parseInt(first, 16); glyph <= parseInt(last, 16); glyph++) {
      found.set(glyph, String.fromCharCode(...codes));
      codes[0]++;
    }
  }

  return found;
}
