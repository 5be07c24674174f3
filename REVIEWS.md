# Reviews

## 2027-01-08, at ceaf449

I found three bugs, all in what the page shows. I found none in momentum, catching, the allowance's timing, pay or records.

Times are from the start of the flight. Space is held from the start, and pressed again at once after each release. For a touch screen in a test, use `open_blank_tab()` and `add_touch_screen()` before `visit("/")`.

### What I tried

All of it was in Chromium, on the built page. Touch screens were emulated, and I didn't listen to the sound.

- The allowance to the millisecond, with frames of 7, 40 and 100 ms, in Parking Orbit's slow motion, and with C during it.
- A whole random flight in each orbit, with throws and pauses. The load always added up, each throw left the spin on its button, and the pay followed the limit. I flew four of them again at another frame rate, and got the same figures at every step.
- Holds that last through a pause, R and the report, held keys, capital letters, Enter on Brake, and a second finger on Brake, Pause and Call the ship now.
- Records with two tabs, a reload, and storage that's full or blocked. Sorting the report by each column.
- The net's sweep and the instruments in 150 sizes of window, with a touch screen and without. The report and the pause screen in a few.

### Bugs, worst first

**1. On a touch screen, the report's list has too few rows, and on a small phone it has none.**

- Input: a touch screen of 568 by 320. In Weather Belt, let go at 3.04 s and 4.28 s, use Spin up at 5.00 s, and wait for the ship to refuse the load.
- Right: the report shows the weather satellite's row, at least after scrolling. README.md says that it lists what's in the load, and this is a size that it supports. No other list of pieces is shown at that size.
- Seen: only the headings Piece, Mass and Value, above "1 piece · 65 kg · $300". The headings fill the whole list, and stay there as it scrolls, so no row can ever be read. A load of 21 pieces also showed none.
- Also: with a touch screen of 1280 by 800, let go every 0.75 s in Kessler Storm until the ship comes. README.md promises at least nine rows. It shows seven of the 27, and ten without a touch screen.

**2. The strip leaves out some chances that are less than five seconds away.**

- Input: in Kessler Storm, catch nothing, and look at the strip at 15.56 s.
- Right: it has a note for the solar panel that will be in the net from 18.60 s to 18.80 s. README.md says that it shows the next five seconds of chances, apart from grazes. This one passes near the net's middle, and letting go at 18.68 s catches it.
- Seen: that part of the strip is empty, though it shows two later notes. The note appears in the middle of the strip at 15.60 s, with 3.0 s to go. Five of that flight's 66 chances come late. In ten flights with catches and other seeds, the shortest notice was 2.4 s.

**3. At a width of 320, the report cuts off a name.**

- Input: a window of 320 by 568, with a touch screen or without. Let go every 0.75 s in Kessler Storm until the ship comes.
- Right: "Weather satellite". That size is supported, and the project's own test asks that nothing in the report be cut off at any width.
- Seen: "Weather satellit".

### For the owner to decide

1. **Should the net wait for a piece that makes the load too fast?** In Crosstown, let go at 32.60 s on a green relay satellite. Alone it would leave $500 at 4.6 rpm, which the ship takes. The net waits for a second relay, and leaves $1,000 at 9.0 rpm, over the limit of 7.0. The ticket asks for that wait, but late in a flight it can cost all of the pay.
2. **Which piece should win when the green one leaves before the next one arrives?** The ticket says that the cinch brings in both, and SPEC.md rules that out, so README.md keeps the green one. In Kessler Storm, letting go at 2.54 s catches a $300 weather satellite, and misses the $700 probe that fits within 0.1 s.
3. **Should a second finger be able to pause or call the ship?** While one finger holds the net, a tap on Pause or Call the ship now does nothing, though Brake works. The player has to let go first, which catches whatever is green. In Weather Belt, after catching the booster at 3.04 s, a call at 4.44 s was ignored, and lifting the finger caught a satellite. With a keyboard, C and Esc work during a hold.
4. **Should a press on the disabled Call the ship now work the net?** It does, as a press on the sky would. In Weather Belt, holding the mouse on it for the first 3.04 s catches the booster. A disabled throw button keeps the press from the net.

## 2027-01-08, a second look, at 654aefd

I looked where the review above didn't, and found four small bugs, all in the page's layout or controls. I found no panic, lost record or wrong figure. The code is unchanged since that review, so its three bugs still stand.

Times are from the start of the flight, and the net is held from the start.

### What I tried

The page was the built one, in Chromium. Touch screens were emulated.

- The menu and the pause screen as they first open, in 13 windows, eight of them with a touch screen. The Load panel with all nine kinds. High contrast and reduced motion. Resizing during a flight, from 1 by 1 to 5120 by 1440.
- The dialogs with the keyboard alone, held keys, fast presses of Esc, double clicks, and a press straight after Resume or Start over. A focused button that becomes disabled, and two mouse buttons at once.
- Which notes sound, and when: in the menu, during the allowance, paused, muted and at the countdown. I logged them, and didn't listen.
- Damaged records, a record for an unknown orbit, R straight after a call, leaving the page and coming back, and half an hour of the flight's clock on the report.
- In tests that I didn't commit, a tag's spin against the real one, in every frame with one green piece, in 108 whole flights. It was never more than 0.1 rpm out. In 54 more with throws, at up to 36 rpm, every piece that was due had a tag.

### Bugs, worst first

**1. On a phone that's on its side, the game opens with its title and its first lesson scrolled out of sight.**

- Input: open the page on a touch screen of 844 by 390, and touch nothing.
- Right: the first screen starts at its top, with the game's name and "Hold Space or the screen to open the net." That's the one lesson that a newcomer needs, and README.md supports this size.
- Seen: it's scrolled down by 279 pixels, and starts at "Satellites pay best". The same lesson is hidden at 667 by 375 and 568 by 320. Upright at 320 by 568, the title is hidden.
- Also: the pause screen opens scrolled to its end. On a touch screen of 844 by 390, it shows the keyboard's shortcuts and no lesson. On one of 320 by 568, it hides "Hold" and "Let go", though the project's own test, which has no touch screen, asks that the lessons fit at that size.

**2. Letting go of the mouse button doesn't cinch the net while the right button is down.**

- Input: in Weather Belt, hold the left button on the sky. Press the right one too at 2.00 s. Let go of the left at 3.04 s, while the net is green, and of the right at 3.44 s.
- Right: the booster is caught at 3.04 s, for $50, as it is without the right button. README.md says that letting go cinches the net, and the right button can't open it.
- Seen: the net stays open, with "Keep holding until a piece is wholly inside." It closes at 3.44 s with "It slipped out", and the load is empty. The ticket allows 0.1 s at most.

**3. Space can't press any button in the report.**

- Input: in Weather Belt, let go at 3.04 s and press C. Wait for the report, where Fly again has the focus. A few seconds later, press Space and let it go.
- Right: a new flight starts, as it does with Enter. Space presses the focused button in the menu and on the pause screen. The report is meant to ignore only a key that's still held from the flight.
- Seen: nothing happens, however often it's pressed. It doesn't work the column headings either.

**4. On a phone, the figure that says what a catch was worth can leave the screen.**

- Input: on a touch screen of 568 by 320, let go at 3.96 s in Weather Belt.
- Right: "+$300" can be read while it rises and fades, which takes 1.3 s.
- Seen: it's too far over the top edge to read after 0.24 s, and gone after 0.4 s. At 844 by 390, it's gone after 0.7 s. Upright at 320 by 568, letting go at 4.00 s in The Graveyard sends "+$50" behind the status line.

### For the owner to decide

1. **Should the warning say "Press Brake" when that would throw away the whole load?** In Weather Belt, let go at 3.72 s, and wait for the last 15 seconds. The load is one $300 satellite at 12.7 rpm. Brake leaves an empty net at 11.3 rpm, still over the limit of 8.0. README.md's rule asks for that warning, but doing as it says gives up the satellite and cures nothing.
2. **Should R and M work on the pause screen, and R in the report?** They do nothing there. The pause screen lists them as "Keys while you fly", but README.md just says that R starts over and M mutes.
