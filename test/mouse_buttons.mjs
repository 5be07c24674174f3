#!/usr/bin/env node
// Only the left mouse button counts. This is a script because a page test can hold no other.
import { withPage } from "./support/page.mjs"

const shut = "Hold Space, or press and hold on the sky, to open the net."
const booster = "$50, 380 kg, 6.1 rpm"

function expect(what, seen, wanted) {
  if (seen === wanted) return
  console.error(`${what}: saw "${seen}", and wanted "${wanted}"`)
  process.exitCode = 1
}

async function loadAndSpin(page) {
  return (await Promise.all(["value", "mass", "spin"].map(page.reading))).join(", ")
}

async function startOver(page) {
  await page.press("r")
  await page.pointAt("#stage")
}

async function catchesWithTheRightButtonDown(page) {
  for (const [first, time, second] of [["left", 2000, "right"], ["right", 1000, "left"]]) {
    await startOver(page)
    await page.down(first)
    await page.play(time)
    await page.down(second)
    await page.play(3040 - time)
    await page.up("left")
    expect(`${first} first, at 3.04 s`, await loadAndSpin(page), booster)
    await page.play(400)
    await page.up("right")
    expect(`${first} first, at 3.44 s`, await page.reading("advice"), "Caught a spent booster.")
  }
}

async function opensNothingWithTheRightButtonAlone(page) {
  await startOver(page)
  await page.down("right")
  await page.play(3040)
  expect("right alone, held", await page.reading("advice"), shut)
  await page.up("right")
  expect("right alone, let go", await page.reading("advice"), shut)
}

const otherButtons = ["right", "middle"]

// A button or Space goes down if it's up, and up if it's down. A selector moves the pointer there.
const moves = ["left", "left", "left", "right", "right", "middle", "space", "#stage", "#stage", "#brake", "#load-panel button", "pause", "r"]

// What the player sees after each move, in a flight that starts with the booster in the load.
async function outcomeOf(page, session, ignored) {
  await startOver(page)
  await page.keyDown(" ")
  await page.play(3040)
  await page.keyUp(" ")

  const held = new Set(), outcome = []
  async function toggle(name) {
    const wasDown = held.delete(name)
    if (!wasDown) held.add(name)
    if (name === "space") await (wasDown ? page.keyUp(" ") : page.keyDown(" "))
    else await (wasDown ? page.up(name) : page.down(name))
  }

  for (const move of session) {
    await page.play(400)
    if (move === "pause") await page.press("Escape").then(() => page.press("Escape"))
    else if (move === "r") await page.press("r")
    else if (move.startsWith("#")) await page.pointAt(move)
    else if (!ignored.includes(move)) await toggle(move)
    outcome.push([await loadAndSpin(page), await page.reading("advice")].join(", "))
  }

  for (const name of [...held]) await toggle(name)
  return outcome
}

async function playsTheSameWithoutTheOtherButtons(page) {
  let seed = 1
  const anyMove = () => moves[(seed = seed * 48271 % 2147483647) % moves.length]
  const sessions = [
    ["right", "#brake", "left"],
    ["left", "right", "#brake", "left", "left"],
    ["#brake", "right", "#stage", "left", "#brake", "left"],
    ["left", "right", "pause", "left", "r"],
    ["right", "left", "pause", "r", "left"],
    ...Array.from({ length: 30 }, () => Array.from({ length: 7 }, anyMove)),
  ]
  for (const session of sessions) {
    const wanted = await outcomeOf(page, session, otherButtons)
    const seen = await outcomeOf(page, session, [])
    const step = seen.findIndex((text, index) => text !== wanted[index])
    if (step >= 0) expect(session.slice(0, step + 1).join(", "), seen[step], wanted[step])
  }
}

await withPage(async page => {
  await page.run(`document.querySelector(".orbit-weather").click()`)
  await catchesWithTheRightButtonDown(page)
  await opensNothingWithTheRightButtonAlone(page)
  await playsTheSameWithoutTheOtherButtons(page)
})
