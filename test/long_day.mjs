#!/usr/bin/env node
// Puts a twelve-hour sitting, and then the largest turns allowed, through the built server. The turns
// are approved last to first, so the final approval has to stitch the whole day at once.
// It then times a full board, and joins with long overlaps.
import assert from "node:assert/strict";
import { call, callWithin, fileTurn, openSitting, withServer } from "./server.mjs";

const overlap = 30;

// A settlement sends both turns back, so it's the largest request that the page makes.
async function settleAsAgreed(day, number) {
  const { versions, overlap } = await call("settling/get", { day, number });
  const wording = versions.later.slice(0, overlap.opening).join(" ");
  await call("settling/settle", { day, number, seen: versions, ruling: { overlap, wording } });
}

function speech(length, wordAt) {
  return Array.from({ length }, (_, n) => wordAt(n) + (n % 70 === 69 ? "\n" : " "));
}

// Every join is agreed, which is when the board has the most to compare.
async function checkFullBoard(day) {
  const [count, wordsEach] = [200, 2_700 - overlap];
  const debate = speech(count * wordsEach + overlap, (n) => `w${n.toString(36)}`);
  await openSitting(day, count);
  for (let number = 1; number <= count; number++) {
    const text = debate.slice((number - 1) * wordsEach, number * wordsEach + overlap).join("");
    await fileTurn(day, number, text);
  }

  const { turns } = await callWithin(1_000, "desk/board", { day });
  assert.equal(turns.filter(({ join }) => join === "agreed").length, count - 1);
}

// Each paragraph has a colon after something that isn't on the roll, though half of it is in
// hundreds of labels.
async function checkBoardOfStrangers(day) {
  const roll = Array.from({ length: 650 }, (_, n) => `Member ${n}; ; Ms Number${n}`);
  await call("roll/paste", { lines: roll.join("\n") });
  await openSitting(day, 200);
  for (let number = 1; number <= 200; number++) {
    const lines = Array.from({ length: 90 }, (_, n) => {
      const start = [`Ms Numberx${(n + 360).toString(36)}`, `ms number${n}`, "I say this"][n % 3];
      return `${start}: ${speech(20, (k) => `t${number}p${n}w${k}`).join("")}`;
    });
    await fileTurn(day, number, lines.join("\n"));
  }

  const { turns } = await callWithin(1_000, "desk/board", { day });
  assert(turns.every((turn) => turn.has_unknown_speaker));
}

// The turns have `size` words each, and share all but 500 of them, with one misheard.
async function checkLongOverlap(day, size, wordAt) {
  const debate = Array.from({ length: size + 500 }, (_, n) => wordAt(n));
  await openSitting(day, 2);
  await fileTurn(day, 1, debate.slice(0, size).join(" "));
  await fileTurn(day, 2, debate.with(size - 101, "X").slice(500).join(" "));
  const join = await callWithin(2_000, "settling/get", { day, number: 2 });
  assert.deepEqual(join.overlap, { ending: size - 500, opening: size - 500 });
}

async function checkSitting(day, count, wordsEach, wordAt) {
  const debate = speech(count * wordsEach, wordAt);
  await openSitting(day, count);
  for (let number = count; number >= 1; number--) {
    const text = debate.slice((number - 1) * wordsEach, number * wordsEach + overlap).join("");
    await fileTurn(day, number, text);
    if (number % 2 === 1 && number < count) await settleAsAgreed(day, number + 1);
    await call("review/approve", { day, number, seen: text });
  }

  await call("sittings/close", { day });
  const { paragraphs } = await call("record/get", { day });
  assert.deepEqual(
    paragraphs.map(({ number, text }) => [number, text]),
    debate.join("").trim().split("\n").map((text, i) => [i + 1, text]),
  );
}

await withServer(async () => {
  await checkSitting("2027-03-01", 144, 800, (n) => `word${n}`);

  // Each of these turns has 10,000 words of one four-byte letter, which is 20,000 characters.
  const letter = (n) => String.fromCodePoint(0x20000 + n);
  await checkSitting("2027-03-02", 4, 10_000 - overlap, letter);

  await checkFullBoard("2027-03-03");
  await checkLongOverlap("2027-03-04", 3_000, (n) => `w${n + 1}`);
  await checkLongOverlap("2027-03-05", 10_000, letter);
  await checkBoardOfStrangers("2027-03-06");
});
