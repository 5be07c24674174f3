#!/usr/bin/env node
// Only the left mouse button counts. This is a script because a page test can hold no other.
import { withPage } from "./support/page.mjs"

const shut = "Hold Space, or press and hold on the sky, to open the net."
const booster = "$50, 380 kg, 6.1 rpm"

function expect(what, seen, wanted) {
  if (seen === wanted) return
  console.error(`${what}: saw "${seen}", and wanted "${wanted}"`)
  process.exitCode = 1
}

async function loadAndSpin(page) {
  return (await Promise.all(["value", "mass", "spin"].map(page.reading))).join(", ")
}

async function startOver(page) {
  await page.press("r")
  await page.pointAt("#stage")
}

async function catchesWithTheRightButtonDown(page) {
  for (const [first, time, second] of [["left", 2000, "right"], ["right", 1000, "left"]]) {
    await startOver(page)
    await page.down(first)
    await page.play(time)
    await page.down(second)
    await page.play(3040 - time)
    await page.up("left")
    expect(`${first} first, at 3.04 s`, await loadAndSpin(page), booster)
    await page.play(400)
    await page.up("right")
    expect(`${first} first, at 3.44 s`, await page.reading("advice"), "Caught a spent booster.")
  }
}

async function opensNothingWithTheRightButtonAlone(page) {
  await startOver(page)
  await page.down("right")
  await page.play(3040)
  expect("right alone, held", await page.reading("advice"), shut)
  await page.up("right")
  expect("right alone, let go", await page.reading("advice"), shut)
}

await withPage(async page => {
  await page.run(`document.querySelector(".orbit-weather").click()`)
  await catchesWithTheRightButtonDown(page)
  await opensNothingWithTheRightButtonAlone(page)
})
