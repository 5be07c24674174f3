# Reviews

## 2027-01-08, at ceaf449

I found three bugs, all in what the page shows. I found none in momentum, catching, the allowance's timing, pay or records.

Times are from the start of the flight. Space is held from the start, and pressed again at once after each release. For a touch screen in a test, use `open_blank_tab()` and `add_touch_screen()` before `visit("/")`.

### What I tried

All of it was in Chromium, on the built page. Touch screens were emulated, and I didn't listen to the sound.

- The allowance to the millisecond, with frames of 7, 40 and 100 ms, in Parking Orbit's slow motion, and with C during it.
- A whole random flight in each orbit, with throws and pauses. The load always added up, each throw left the spin on its button, and the pay followed the limit. I flew four of them again at another frame rate, and got the same figures at every step.
- Holds that last through a pause, R and the report, held keys, capital letters, Enter on Brake, and a second finger on Brake, Pause and Call the ship now.
- Records with two tabs, a reload, and storage that's full or blocked. Sorting the report by each column.
- The net's sweep and the instruments in 150 sizes of window, with a touch screen and without. The report and the pause screen in a few.

### Bugs, worst first

**1. On a touch screen, the report's list has too few rows, and on a small phone it has none.**

- Input: a touch screen of 568 by 320. In Weather Belt, let go at 3.04 s and 4.28 s, use Spin up at 5.00 s, and wait for the ship to refuse the load.
- Right: the report shows the weather satellite's row, at least after scrolling. README.md says that it lists what's in the load, and this is a size that it supports. No other list of pieces is shown at that size.
- Seen: only the headings Piece, Mass and Value, above "1 piece · 65 kg · $300". The headings fill the whole list, and stay there as it scrolls, so no row can ever be read. A load of 21 pieces also showed none.
- Also: with a touch screen of 1280 by 800, let go every 0.75 s in Kessler Storm until the ship comes. README.md promises at least nine rows. It shows seven of the 27, and ten without a touch screen.

**2. The strip leaves out some chances that are less than five seconds away.**

- Input: in Kessler Storm, catch nothing, and look at the strip at 15.56 s.
- Right: it has a note for the solar panel that will be in the net from 18.60 s to 18.80 s. README.md says that it shows the next five seconds of chances, apart from grazes. This one passes near the net's middle, and letting go at 18.68 s catches it.
- Seen: that part of the strip is empty, though it shows two later notes. The note appears in the middle of the strip at 15.60 s, with 3.0 s to go. Five of that flight's 66 chances come late. In ten flights with catches and other seeds, the shortest notice was 2.4 s.

**3. At a width of 320, the report cuts off a name.**

- Input: a window of 320 by 568, with a touch screen or without. Let go every 0.75 s in Kessler Storm until the ship comes.
- Right: "Weather satellite". That size is supported, and the project's own test asks that nothing in the report be cut off at any width.
- Seen: "Weather satellit".

### For the owner to decide

1. **Should the net wait for a piece that makes the load too fast?** In Crosstown, let go at 32.60 s on a green relay satellite. Alone it would leave $500 at 4.6 rpm, which the ship takes. The net waits for a second relay, and leaves $1,000 at 9.0 rpm, over the limit of 7.0. The ticket asks for that wait, but late in a flight it can cost all of the pay.
2. **Which piece should win when the green one leaves before the next one arrives?** The ticket says that the cinch brings in both, and SPEC.md rules that out, so README.md keeps the green one. In Kessler Storm, letting go at 2.54 s catches a $300 weather satellite, and misses the $700 probe that fits within 0.1 s.
3. **Should a second finger be able to pause or call the ship?** While one finger holds the net, a tap on Pause or Call the ship now does nothing, though Brake works. The player has to let go first, which catches whatever is green. In Weather Belt, after catching the booster at 3.04 s, a call at 4.44 s was ignored, and lifting the finger caught a satellite. With a keyboard, C and Esc work during a hold.
4. **Should a press on the disabled Call the ship now work the net?** It does, as a press on the sky would. In Weather Belt, holding the mouse on it for the first 3.04 s catches the booster. A disabled throw button keeps the press from the net.
