#!/usr/bin/env node
// Dan types about clients in Chromium, signs out and quits. None of it may be in the profile's files.
import assert from "node:assert/strict";
import { readdirSync, readFileSync } from "node:fs";
import { join, relative } from "node:path";
import { setTimeout as sleep } from "node:timers/promises";
import { startBrowser, startClinic } from "./real_clinic.mjs";

await startClinic();
const tab = await startBrowser();

// Chromium takes up to five seconds to note what's in a page's fields.
async function typeAndWait(label, text) {
  await tab.type(label, text);
  await sleep(6000);
}

await tab.signIn("dan@example.com");
await tab.click("Follow up on Ortiz");
await typeAndWait("What was done", "Mr Ortiz will plead guilty");
await tab.click("Cancel");

await tab.click("New case");
await tab.choose("First student", "Ana");
await tab.choose("Second student", "Ben");
await tab.choose("Supervising lawyer", "Sam");
await tab.type("Case name", "Quillfeather v. Harbor");
await typeAndWait("What it's about", "eviction after arrest");
await tab.click("Open the case");
await tab.click("Edit case");
await typeAndWait("What it's about", "eviction after bail");
await tab.click("Save changes");
await tab.sees("eviction after bail");

for (const [screen, word] of [["Cases", "Zanzibarson"], ["People", "Yarrowby"]]) {
  await tab.click(screen);
  await tab.sees(screen === "Cases" ? "All cases" : "Invite someone");
  await typeAndWait("Search", word);
}

await tab.click("Account menu");
await tab.click("Sign out");
await tab.sees("Welcome back");
await tab.quit();

const files = readdirSync(tab.profile, { recursive: true, withFileTypes: true })
  .filter(entry => entry.isFile())
  .map(entry => join(entry.parentPath, entry.name))
  .map(path => ({ name: relative(tab.profile, path), bytes: readFileSync(path) }));

function placesOf(words) {
  const forms = [Buffer.from(words, "utf8"), Buffer.from(words, "utf16le")];
  return files.filter(file => forms.some(form => file.bytes.includes(form))).map(file => `${words}: ${file.name}`);
}

// This shows that the browser did save its tabs, and that the search can find what it saved.
assert(placesOf("/people").some(place => place.includes("Sessions")));
const typed = ["plead guilty", "Quillfeather", "after arrest", "after bail", "Zanzibarson", "Yarrowby"];
assert.deepEqual(typed.flatMap(placesOf), []);
process.exit(0);
