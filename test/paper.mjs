#!/usr/bin/env node
// Prints the page to PDF, and reads the sheets back. A page test isn't split into sheets.
// To try more drawn surveys than the usual 12, give their number.
import { linkTo, serveSite, withProfile } from "./chromium.mjs";
import { pageTexts } from "./pdf.mjs";

const papers = { Letter: [8.5, 11], A4: [8.27, 11.69] };
const problems = [];

// What has to be somewhere on the paper.
const parts = "#total, .empty-interviews:not(#trade-off *), #quote td, #quote .callout p, #reserve, "
  + "#costs p, #fit td, #fit dd, .printed-name, #blocks option:checked, #rates small, main > footer";

async function print(tab, survey) {
  const wanted = await tab.texts(parts);
  for (const [paper, [paperWidth, paperHeight]] of Object.entries(papers)) {
    for (const landscape of [false, true]) {
      const { data } = await tab.send("Page.printToPDF", { paperWidth, paperHeight, landscape });
      const pages = pageTexts(Buffer.from(data, "base64"));
      const report = (problem) => problems.push(`${survey}, ${paper}${landscape ? " landscape" : ""}: ${problem}`);
      if (!/^Quote.*(Screening,onesharedpool|impossibletofill)/.test(pages[0])) report("the quote doesn't start on page 1");
      pages.forEach((text, i) => text === "" && report(`page ${i + 1} of ${pages.length} is empty`));
      for (const text of wanted) {
        if (!pages.join("").includes(text.replace(/\s/g, ""))) report(`"${text}" isn't printed`);
      }
    }
  }
}

// Where a sheet ends depends on how tall each panel is, so that's what varies.
function drawSurvey(seed) {
  let state = seed;
  const below = (limit) => (state = state * 48_271 % 2_147_483_647) % limit;
  const name = () => "Rural voters ".repeat(5).slice(0, 1 + below(60));
  const groups = Array.from({ length: below(13) }, (_, id) => ({
    id,
    name: name(),
    target: 1 + below(800),
    frequency: [0.25, 2, 12.25, 99.99][below(4)] * (seed % 12 === 0 ? 0 : 1),
    least_target: below(3) === 0 ? 1 + below(100) : null,
  }));
  const segments = ["general", ...groups.map(({ id }) => ({ group: id }))];
  const blocks = Array.from({ length: below([3, 10, 41][below(3)]) }, (_, id) => ({
    id,
    name: name(),
    questions: 1 + below(200),
    kind: ["yes_no", "choice", "rating", "ranking", "written"][below(5)],
    audience: below(4) === 0 ? "everyone" : { only: segments.filter(() => below(3) === 0) },
  }));
  const budget = below(3) === 0 ? null : 1 + below(200_000);
  return { title: `Survey ${seed}`, responses: 10_000, groups, blocks, budget };
}

const site = await serveSite();

await withProfile(async (start) => {
  const tab = await start().newTab();
  await tab.visit(site);
  await tab.enter("Total responses", "10,000");
  for (let added = 1; added <= 8; added++) {
    await tab.click("Add a group");
    await tab.waitFor(`#group-name-${added + 3}`);
    await tab.waitFor("#total", "$19,168.00");
    if ([1, 4, 6, 8].includes(added)) await print(tab, `the example with ${added} more`);
  }
});

for (let seed = 1; seed <= Number(process.argv[2] ?? 12); seed++) {
  await withProfile(async (start) => {
    const tab = await start().newTab();
    await tab.send("Emulation.setTouchEmulationEnabled", { enabled: seed % 2 === 1 });
    await tab.visit(linkTo(site, drawSurvey(seed)));
    await tab.waitFor("#quote .printed-name", `Survey ${seed}`);
    await print(tab, `survey ${seed}`);
  });
}

for (const problem of problems) console.log(problem);
process.exit(problems.length === 0 ? 0 : 1);
