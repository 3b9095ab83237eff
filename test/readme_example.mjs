#!/usr/bin/env node
// Runs the command in README.md, and follows its steps in Chromium.
import assert from "node:assert/strict";
import { readFileSync } from "node:fs";
import { startBrowser, startByCommand, until } from "./real_clinic.mjs";

const readme = readFileSync(new URL("../README.md", import.meta.url), "utf8");
const printed = await startByCommand(readme.match(/^    (.*) tmp\/main$/m)[1]);
const password = readme.match(/with the password `(.*?)`/)[1];
const tab = await startBrowser();

async function signIn(name) {
  await tab.type("Email", `${name}@example.com`);
  await tab.type("Password", password);
  await tab.click("Sign in");
  await tab.sees("Check-in");
}

await tab.send("Page.navigate", { url: process.env.URL });
await signIn("dan");

await tab.click("People");
const links = {};
for (const name of ["Ana", "Ben"]) {
  const since = printed().length;
  await tab.click("Invite someone");
  await tab.type("Their name", name);
  await tab.type("Their email", `${name.toLowerCase()}@example.com`);
  await tab.click("Invite");
  links[name] = await until("a link", () => printed().slice(since).match(/"(http:\S+#\w+)"/)[1]);
}

await tab.click("Board");
await tab.click("New case");
await tab.type("Case name", "Ortiz");
await tab.choose("First student", "Ana");
await tab.choose("Second student", "Ben");
await tab.choose("Supervising lawyer", "Director");
await tab.click("Open the case");
await tab.sees("Who is waiting on whom");

for (const [name, other] of [["Ana", "Ben"], ["Ben", "Ana"]]) {
  await tab.send("Page.navigate", { url: links[name] });
  await tab.sees("Choose a password");
  await tab.type("Password", password);
  await tab.click("Set password");
  await tab.click("Sign in with it");
  await signIn(name.toLowerCase());
  await tab.click(other);
  await tab.click("Save answer");
  await tab.sees("Your answer counts for a week.");
}

await tab.click("Account menu");
await tab.click("Sign out");
await signIn("dan");
for (const words of ["Stalled · Circle of waiting", "Ana and Ben are waiting on each other."]) {
  assert(readme.includes(words));
  await tab.sees(words);
}

await tab.quit();
process.exit(0);
