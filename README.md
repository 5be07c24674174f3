# The Lopsided Space Net

This is a game for a web browser. A cleanup craft and its net whirl around each other on a tether while junk drifts past, and you choose when to open the net and when to cinch it shut. Every catch moves their balance point and changes their spin, so the next sweep comes on a different beat. Your aim is to gather a valuable load that still turns slowly enough for the collection ship to take.

To start it, you need Stet and Node 22.15 or later. Run this in the project's folder, and open http://127.0.0.1:8080.

    stet run --watch

## A first flight

1. Press **Launch into Parking Orbit**. The dial shows 9.5 rpm, which is over the ship's limit of 8.0.
2. Hold Space at once, and the net opens. You can also hold the left mouse button or a finger on the sky.
3. After about two seconds, a radio dish drifts in, the net glows green and time slows. Let go. You now have $120, and the spin drops to 8.7 rpm.
4. Hold again straight away. Keep holding until a little cubesat has passed through, and let go when a second dish is wholly inside. You now have $240 at 7.7 rpm, which is within the limit.
5. Press **Call the ship now**. The ship takes the load, and you earn $240 and your first star.

In later flights, satellites pay best, but most have a flywheel that speeds you up. Heavy scrap slows you down, most of all when you meet it head on. You can also throw a piece back out to change your spin. To help you plan, an approaching piece has a *tag*, which gives its value and about how much it would change your spin. The *strip* along the bottom has a *note* for each chance of a catch in the next five seconds.

| Key | What it does |
|-|-|
| Space | Opens the net while it's held, and cinches it when it's let go |
| Down arrow | Throws a piece to slow the spin, like the Brake button |
| Up arrow | Throws a piece to speed it up, like the Spin up button |
| C | Calls the ship |
| Esc | Pauses |
| R | Starts over, without asking first |
| M | Turns the sound off or on |

## What's proved and what's tested

Stet proves these for every flight:

- Every catch and throw conserves momentum and spin momentum exactly, and nothing else changes them or the load. A catch moves the balance point to the shared center of mass, to within a millimeter for each piece on each axis.
- A cinch catches the pieces that are wholly inside the net, and no others. The net is fully open on time, and stays shut for its whole time after a cinch. If you let go a blink early, it waits for the arriving piece just when it should, and loses nothing that was green.
- The load's mass and value are the sums of its listed pieces, and no piece is listed or paid for twice.
- A throw happens just when the load, the net and the ship allow it. It takes the right piece, and leaves the spin that's worked out for its button. No flight has more than three.
- The ship comes on time, judges the spin rightly and pays as it should. A goal's star in the Load panel agrees with it, and no flight lowers a record.
- Junk sets off and leaves at the distances that are given below, and slow motion runs at its given speed.
- No instrument covers a piece's tag or the circle that's kept for the net's sweep. Tags don't cover each other, and notes on the strip that overlap have different rows.

The proofs take the net's place as given, and assume that a piece in the net is near enough not to have left the sky. A number too large for 64 bits would stop a rule before it gave an answer.

These are only tested:

- The tests check how momentum turns into motion, and so where the net is, and a thrown piece's speed and direction. They check that new junk is out of the net's reach, and when slow motion is switched on.
- They check that keys, the mouse and fingers reach the right rule, along with all that a pause does, all that cuts the net's wait short, and saving records.
- They check finding the chances of a catch and their spins, that each gets its tag, and that the soonest come first.
- They check measuring the instruments, and that the sweep is large enough to see, since the proof would let it shrink to nothing. The screens are tried in 64 sizes of window, with an emulated touch screen and without, but tags only without.
- They check the page's figures, the stars in the report and the menu, and some pixels of the picture. Each piece's drawing is proved to fit its circle, but measuring its shapes is only tested.
- They check that a careful automatic pilot earns three stars in each fixed orbit, and that a greedy one is refused in all but the first.

The rest of the drawing has only been looked at, and nobody has listened to the sound. Stet's pages are experimental, and this one has only been tried in Chromium, which the tests need.

    stet prove
    stet test --scripts

## The rules in full

The *rig* is the craft, the tether, the net and its load. Times go by the flight's clock.

### Orbits and junk

- There are six orbits, with three stars each. Five start the same way every time, and Uncharted is always new. The browser keeps your best pay from each, and the menu offers the first that has no star.
- In Parking Orbit, the clock runs at a third of its speed while a piece is inside the net. In any orbit, the game slows down below ten frames a second, instead of jumping ahead.
- The rig turns as one rigid body, with the load packed at the net's middle. One with no spin momentum counts as turning clockwise. There's no gravity or drag, and loose pieces pass behind the rig and each other.
- A piece sets off at least 35 m from the balance point, and may fade in within view. If that's further out than it was meant to start, it moves a little differently to reach its target on time. It keeps its course until it's caught, or is 115 m away. Every third piece heads for the net.
- A flywheel's arrows run the way that it turns. They're orange when the rig turns that way too, and otherwise blue. A flywheel stops for good when it's first caught.
- An automatic pilot flies behind the menu, unless you've asked for reduced motion. It never throws, gets no allowance for an early release, and earns you no record.

### The net

- The net takes 0.4 seconds to open. After a cinch or a throw, it has a *cooldown* of 0.3 seconds, and then opens again if you're holding it. Letting go before it has started to open isn't a cinch.
- A piece counts as its circle, and the net glows green while one is wholly inside. A flywheel's arrows and a probe's glow are only marks, so they may cross the rim. While any piece lies across the rim, its circle is drawn, and is never green.
- The rig may jump at a catch, but the tether keeps its direction.
- If the game is paused, a touch is interrupted or the ship arrives while you hold the net open, it goes slack, catches nothing and waits for nothing.

### Letting go a blink early

- The net closes as you let go, unless another piece will be wholly inside within 0.1 seconds. That's the *allowance*. The net then waits, closes at the first millisecond at which that piece is inside, and brings it in with everything that was green. A late release isn't forgiven.
- It waits only for the first piece to arrive, and does so even if that makes the load too fast. It doesn't wait if a green piece would leave first, or if the piece comes with the ship or later.
- While it waits, it goes on opening. The sound, the flash, the status line and the cooldown all begin when it closes. Pressing, letting go again or an interrupted touch doesn't change when that is.
- Pausing, throwing or calling the ship cinches a waiting net at once, and then acts as it would after any cinch, so nothing is thrown. The keys do that whatever the load is, but a disabled button doesn't. Starting over leaves nothing of the wait.

### Throwing

- You have three throws a flight. There's none during a cooldown or a pause, with an empty load, or once the ship has come. The buttons are then disabled, and a press is neither counted nor kept for later.
- A throw takes the piece that's worth least for its mass: booster, tank, panel, dish, weather satellite, relay, telescope, cubesat, then probe. Among equals, it takes the one caught last.
- Brake throws it ahead of the net, the way that the rig turns, and Spin up throws it behind. It leaves the net's middle without tumbling, with that point's velocity plus 20 m/s at right angles to the tether. The rig recoils and may reverse, but the craft and the net don't jump.
- A throw shuts the net and catches nothing. The piece is loose junk again, though it gets no tag or note as it leaves. Catching it gives back its value, but not the throw.
- Each button shows the spin that it would leave, in blue if that's slower than the dial's, and otherwise in orange. About one figure in 250 wavers between two tenths, and the throw leaves the one that's showing. Disabled buttons keep their figures in gray, or show a dash if there's nothing to throw. Between them are the next piece, its value and the throws that are left.

### The ship

- The ship comes when the time is up, or sooner if you call it with a load that it would take. It takes a load that isn't empty and is within the limit, and pays its value. Otherwise it pays nothing. Nothing changes the load or the pay after that.
- It goes by the dial, to a tenth of a turn a minute in either direction. So it takes 8.04 rpm where the limit is 8.0.
- A goal's star in the Load panel is gold while the ship would pay that much. It's hollow and orange if the load is worth that much but is too fast, also after a refusal.
- In the last 15 seconds, a load that's too fast gets a warning. That names Brake whenever Brake would slow the rig, even during a cooldown or a pause, or with only one piece left.
- The report comes up three seconds after the ship. It lists what's in the load, and says how many throws you used, if any.

### The controls

- The net stays open until the last key, button or finger lets go of it. Only the left mouse button counts, on the sky and on the throw buttons, whatever the others do.
- Using a button is never a hold or a release, and nor is pressing a disabled throw button. A press on the disabled Call the ship now works the net, as the sky does.
- While one finger holds the net, a second can tap any enabled button, which does just what its key does. A throw acts once, as its key or button goes down. Other buttons act as the finger lifts, and not if it has slid off. A finger that came down on the sky presses no button, even one that has come up under it.
- The shortcuts go by letter, and not by a key's place. They work only during a flight, and not on the pause screen or in the report. Esc also closes the pause screen, but does nothing in the report. Leaving the window pauses the game.
- Whatever you're still holding when you press R starts to open the new flight's net at once.
- During a flight, Space works only the net. On the other screens, Space or Enter presses the focused button or column heading, but a Space that's still down from the flight presses nothing.

### Tags and the strip

A *chance* is a time when a piece will be wholly inside the open net. It doesn't count the allowance, or a piece that would only graze the net.

- A piece gets its note only once it has set off, so some chances have under five seconds' notice. Notes that overlap share the strip's height, in a row each, however thin the rows get.
- A line in a tag's color joins it to a ring round its piece, or ends in an arrow at the edge while the piece is off the screen.
- A tag is wholly on the screen, and clear of the instruments and the other tags. Where there's room, it also keeps off the craft and the net, though in a crowd it may lie over another piece for a moment. If the tags can't all fit, the pieces that will enter the net soonest keep theirs.
- A tag travels with its piece. It only changes its place when something is in the way, or when it has stood for 0.4 seconds and a much plainer place has come free.

### The window

These hold in any window from 320 by 568, or 568 by 320, upward, with a touch screen or without.

- Once the view has settled after a catch or a throw, no instrument covers the open net. The rig is only moved or drawn smaller where it has to be. It leaves room for the longest status line and list of pieces, so it keeps its size through a flight.
- The throw buttons are under the Spin panel in a large window, and just above the strip in a small or upright one. In a window under 540 pixels high, the status line is under the Load panel.
- The Load panel's list has a row for each kind that was caught, with its count and mass. A small or upright window leaves that list out.
- The menu opens with the game's name, the "Hold" lesson and Launch in view, and the pause screen with its heading, that lesson and Resume. Those two buttons have the focus, and the rest may need scrolling.
- The report's list takes what room there is, which is at least one whole row, and at least nine at 1280 by 800. Scrolling shows each row in full, and a long name takes two lines where it has to. The totals and buttons stay in view.

## Known limits

- The figure that rises from a catch, such as "+$300", can leave a small phone's screen.
- On a short touch screen, the longest status line can touch the strip.

## The code

site/src/rules has the rules, which count in whole millimeters, kilograms and milliseconds, and site/src/picture draws them. In site/src, game.stet holds the state, keys.stet and pointers.stet tell it what the player does, and layout.stet says where the rig may go. The other files there are the views, their words and the sound. Each file's tests are beside it. A page test can't hold the right mouse button, so test/mouse_buttons.mjs drives the built page.

The page uses Stet's look, dialog, data_table, shortcuts, tooltips and icons. It leaves out toasts, since a catch comes every few seconds and they would pile up over the play, so one status line does that job. Space isn't among the shortcuts, because they don't report a key's release.
