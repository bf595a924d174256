#!/usr/bin/env node
// Replaces a spelling throughout 200 turns of 20,000 characters, on the built server.
import assert from "node:assert/strict";
import { call, callWithin, fileTurn, openSitting, withServer } from "./server.mjs";

const count = 200;

async function checkReplacement(day, text, spellings, matchesEach, replaced) {
  await openSitting(day, count);
  for (let number = 1; number <= count; number++) await fileTurn(day, number, text);

  const { turns } = await callWithin(2_000, "respelling/preview", { day, spellings });
  assert.deepEqual(turns.map(({ matches }) => matches), Array(count).fill(matchesEach));
  const told = await call("respelling/replace", { day, spellings, seen: turns });
  assert.deepEqual(told, { matches: count * matchesEach, turns: count });
  for (const number of [1, count]) {
    assert.equal((await call("turns/get", { day, number })).text, replaced);
  }
}

await withServer(async () => {
  // Each of these letters has four bytes. First, every word is a match.
  const [a, b] = ["\u{20000}", "\u{20001}"];
  const short = { wrong: a, right: b };
  await checkReplacement("2027-03-01", `${a} `.repeat(10_000), short, 10_000, `${b} `.repeat(10_000));

  // Every word is in up to 50 places where the right spelling stands, so none is a match.
  const inside = { day: "2027-03-01", spellings: { wrong: b, right: `${b} `.repeat(50) } };
  assert.deepEqual((await callWithin(2_000, "respelling/preview", inside)).turns, []);

  // Then the longest spelling is found at nearly every character, and is a whole word just once.
  const long = { wrong: a.repeat(100), right: b.repeat(100) };
  const run = a.repeat(19_899);
  await checkReplacement("2027-03-02", `${run} ${long.wrong}`, long, 1, `${run} ${long.right}`);
});
