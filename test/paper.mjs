#!/usr/bin/env node
// Prints the page to PDF, and reads the sheets back. A page test isn't split into sheets.
import { serveSite, withProfile } from "./chromium.mjs";
import { pageTexts } from "./pdf.mjs";

const papers = { Letter: [8.5, 11], A4: [8.27, 11.69] };
const problems = [];

// What has to be somewhere on the paper.
const parts = "#total, #quote td, #quote .notice p";

async function print(tab, survey) {
  const wanted = await tab.texts(parts);
  for (const [paper, [paperWidth, paperHeight]] of Object.entries(papers)) {
    for (const landscape of [false, true]) {
      const { data } = await tab.send("Page.printToPDF", { paperWidth, paperHeight, landscape });
      const pages = pageTexts(Buffer.from(data, "base64"));
      const report = (problem) => problems.push(`${survey}, ${paper}${landscape ? " landscape" : ""}: ${problem}`);
      if (!/^Quote.*Screening,onesharedpool/.test(pages[0])) report("the quote doesn't start on page 1");
      pages.forEach((text, i) => text === "" && report(`page ${i + 1} of ${pages.length} is empty`));
      for (const text of wanted) {
        if (!pages.join("").includes(text.replace(/\s/g, ""))) report(`"${text}" isn't printed`);
      }
    }
  }
}

const site = await serveSite();

await withProfile(async (start) => {
  const tab = await start().newTab();
  await tab.visit(site);
  await tab.enter("Total responses", "10,000");
  for (let added = 1; added <= 8; added++) {
    await tab.click("Add a group");
    await tab.waitFor(`#group-name-${added + 3}`);
    await tab.waitFor("#total", "$19,168.00");
    if ([1, 4, 6, 8].includes(added)) await print(tab, `the example with ${added} more`);
  }
});

for (const problem of problems) console.log(problem);
process.exit(problems.length === 0 ? 0 : 1);
