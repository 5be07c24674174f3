# The Lopsided Space Net

A game on a 2D canvas. A cleanup craft and its net whirl around each other on a tether while junk drifts past. Every catch moves their balance point and changes their spin, so the next sweep comes on a different beat. Gather a valuable load that still turns slowly enough for the collection ship to take.

It's written in Stet, whose pages are experimental. It has only been tried in Chromium.

    stet run --watch    # serves it at http://127.0.0.1:8080, with Node 22.15 or later
    stet test --scripts # needs Chromium too
    stet prove

## How to play

- **Hold** Space, the left mouse button or a finger to open the net. **Let go** to cinch it. It glows green while a piece is wholly inside. If you let go up to 0.1 seconds early, it waits for the piece.
- Satellites pay best, but most have a flywheel that speeds you up. Heavy scrap slows you down, most of all when you meet it head on.
- A tag gives a piece's value, and about how much it would change your spin. The strip along the bottom shows the next five seconds of chances, but not a piece that would only graze the net. A piece gets its note only once it has set off, so some chances have under five seconds' notice.
- **Brake** (Down arrow) and **Spin up** (Up arrow) throw a piece out of the load to change your spin. Each button shows the spin that it would leave. You have three throws a flight.
- When the time is up, the ship takes the load if its spin is within the limit, and otherwise pays nothing. You can call it early with a load that it would take.
- Only the left mouse button counts, on the sky and on the throw buttons, whatever the others do.
- While one finger holds the net, a second can tap any enabled button, which does just what its key does. That tap is never a hold or a release. Apart from a throw, it acts as the finger lifts, and not if it has slid off the button.
- A finger that came down on the sky presses no button as it lifts, even one that has come up or been enabled under it.
- **C** calls the ship, **Esc** pauses, **R** starts over and **M** mutes. Whatever you're still holding when you press R starts to open the new flight's net at once.
- In the menu, on the pause screen and in the report, Space or Enter presses the focused button or column heading. A Space that's still down from the flight presses nothing.

There are six orbits, with three stars each. Five start the same way every time, and Uncharted is always new. Your best pay from each is kept in the browser.

## Letting go a blink early

- If a piece isn't wholly inside when you let go, but will be within 0.1 seconds by the flight's clock, the net waits. It closes at the first millisecond at which that piece is inside, and brings it in with everything that was green when you let go.
- It waits only for the first piece to arrive, and not for one that comes with the ship or later. With nothing to wait for, it closes at once. A late release isn't forgiven.
- It also closes at once if a green piece would leave before the other arrived. Only what's wholly inside the net can be caught, so waiting would lose the green one.
- While it waits, it's drawn open and goes on opening. The sound, the flash, the status line and the 0.3 second wait all begin when it closes.
- Pressing, letting go again or an interrupted touch doesn't change when it closes. If you're holding then, it reopens after the usual wait.
- Pausing, either throw or calling the ship cinches it at once, and then acts as it would just after any cinch, so nothing is thrown. The keys do that whatever the load is, but a disabled button doesn't. Starting over leaves nothing of it.
- The automatic pilot gets no allowance, and the strip and tags don't show it.

## Throwing

- Brake throws a piece ahead of the net, the way that the rig turns, and Spin up throws it behind. Holding a key throws once.
- The piece is the one that's worth least for its mass: booster, tank, panel, dish, weather satellite, relay, telescope, cubesat, then probe. Among equals, it's the one caught last.
- It leaves from the net's middle without tumbling, with that point's velocity plus 20 m/s at right angles to the tether. The rig recoils and may reverse, but the craft and the net don't jump.
- A throw shuts the net, catches nothing, and starts the same 0.3 second wait as a cinch. If you're still holding, the net then opens again.
- There's no throw during that wait, with an empty load or no throws left, while paused, or once the ship has come. The buttons are then disabled. A press costs nothing, and isn't kept for later.
- A thrown piece is loose junk again, and catching it gives back its value, but not the throw. A flywheel stops for good when it's first caught, so a thrown satellite has no arrows, and brings no flywheel's spin back.
- A button's figure is blue if it's slower than the dial's, and otherwise orange. Between the buttons are the next piece's picture and value, and the throws that are left.
- Using a button is never a hold or a release, so a second finger can press it while the first holds the net. During a flight, Space works only the net.
- In the last 15 seconds, a load that's too fast gets "Too fast for the ship! Press Brake." if Brake would slow the rig.
- The report lists and pays for only what's in the load. If you threw anything, it says how many throws you used.

## What you can see

All of this holds with a touch screen or without.

- Once the view has settled after a catch or a throw, no panel, throw button, status line or strip covers the open net, in any window from 320 by 568, or 568 by 320, upward. The rig is moved or drawn smaller where it has to be. It leaves room for the longest status line and list of pieces, so it keeps its size through a flight. In a window under 540 pixels high, the status line is under the Load panel.
- The throw buttons are under the Spin panel in a large window, and just above the strip in a small or upright one.
- A tag is wholly on the screen, and clear of the instruments and the other tags. Where there's room, it also keeps off the craft and the net. If they can't all fit, the pieces that will enter the net soonest keep theirs.
- A line in the tag's color joins it to its piece's ring. While the piece is off the screen, the line ends in an arrow at the edge.
- A tag travels with its piece. It only changes its place when something is in the way, or when it has stood for 0.4 seconds and a much plainer place has come free.
- Notes that overlap share the strip's height, in a row each, so each shows its own color, start and end. More than three get a row each in the same way. The rows just get thinner, so the pictures are soon too small to tell apart.
- A goal's star in the Load panel is gold while the load is worth that much and its spin is within the limit. It's hollow and orange if the load is worth that much but is too fast, also after a refusal.
- In any of those windows, the first screen opens at its top, with the game's name, the "Hold" lesson and Launch in view. The pause screen opens with its heading, that lesson and Resume in view. Those two buttons have the focus, and the rest may need scrolling.
- The report's list takes what room the window has, which is always at least one whole row, and at least nine at 1280 by 800. Scrolling shows each row in full, and a long name takes two lines where it has to. The totals and buttons stay in view.

## The rules that it keeps

The rules are in site/src/rules. They count in whole millimeters, kilograms and milliseconds, so the sums below are exact. The rig is the craft, the tether, the net and its load. Times go by the flight's clock, which runs slower in slow motion.

### Proved

The proofs are about the rules, and leave two things to the tests:

- **The page:** that a key or a touch reaches the right rule, that what's drawn matches the answer, and that records are saved.
- **The rig's turning:** how far its spin momentum has turned the tether, and so where the net is. The proofs take that place as given.

A number too large for 64 bits would stop a rule before it gave an answer.

**A cinch**

- Afterward, the rig has just the momentum that it and the caught pieces had before. The same goes for their spin momentum, about any point.
- It moves the balance point to the center of mass that they shared. On each axis, rounding may cost a millimeter for each piece that it caught.
- The tether keeps its direction through it, and a cinch that catches nothing leaves the motion alone.
- It catches every loose piece that's wholly inside the net, and no other. A piece counts as its circle, and no point of a caught piece's circle is outside the rim. The green glow goes by the same rule.
- The net then stays shut for 0.3 seconds, and nothing that's pressed makes that shorter or longer. It's fully open 0.4 seconds after it starts to open.
- Nothing but a cinch or a throw changes a flight's load, momentum or spin momentum.

**An early release**

- The net stays open just when another piece will fit within 0.1 seconds, before the ship comes and before any green piece leaves. Otherwise it's cinched at once, if it has started to open.
- It's cinched at the first millisecond at which that piece fits, at any frame rate. Pressing, letting go or losing a touch changes neither that time nor the net's size.
- It may be cinched sooner, but never later. That a pause, a throw or a call does cinch it is only tested.
- A release makes one cinch at most, and that cinch catches only what's wholly inside.
- The cinch brings in every piece that was green at the release. Unless it's made sooner, it brings in the arriving one too. The proof assumes that a piece in the net is within 115 m of the balance point, which is only tested.

**A throw**

- Afterward, the rig and the piece together have just the momentum that the rig had before it. The same goes for their spin momentum, about any point.
- It leaves just the spin that's worked out for its button at that moment.
- It moves one piece from the load to the sky, and catches nothing. That piece is the one that's worth least for its mass, and among equals the one caught last.
- The piece starts at the net's middle, with no tumble and no flywheel. Its speed and direction are only tested, so it isn't proved that Brake throws ahead and Spin up behind.
- The net's middle stays where it is, and the tether keeps its direction. The net then stays shut for 0.3 seconds.
- It happens just when the ship hasn't come, the load isn't empty, a throw is left, and 0.3 seconds have passed since the last cinch or throw. Otherwise it changes nothing, apart from the cinch that ends an early release. Refusing it during a pause is only tested.
- No flight has more than three, and nothing gives one back.

**The spin**

- The craft and the loaded net balance like a seesaw, to within a millimeter along the tether.
- The spin that the ship judges is the spin momentum over that rig's inertia, to the nearest tenth of a turn a minute, whichever way it turns.

**The junk**

- A piece that wasn't thrown sets off at least 35 m from the balance point, however the rig is loaded or drifting.
- It stays on its course until it's caught, or is 115 m from the balance point. The only pieces that appear are those that have just set off or been thrown.
- No piece is listed twice, in the sky and the load together, so none is both loose and in the load, or paid for twice.
- The shapes in each piece's drawing fit in its circle. Measuring those shapes is only tested.

**The load and the ship**

- The load's mass and value are the sums of its listed pieces. The Load panel's list has one row for each kind that was caught, with just that kind's count and mass.
- The ship comes when the time is up, and no sooner unless it's called. A call delivers the load if the ship would take it, and otherwise the flight goes on. During an early release, that's the load after the cinch.
- It takes a load just when it isn't empty and its spin is within the limit. It pays the load's value if it takes it, and otherwise nothing.
- Once it has come, the verdict, the load and the pay never change.
- A flight's pay never lowers a record, or changes another orbit's.

**What's shown**

- A goal's star in the Load panel is gold just when the ship would take the load, and pay at least that goal. It's unlit just when the load is worth less. The stars in the report and the menu are only tested.
- A tag's box is wholly in the window, and under no instrument or other tag. That a piece gets a tag at all, and that the soonest pieces come first, are only tested.
- The circle that's kept for the net's sweep is in the window and under no instrument, and is wide enough for any load. It's only moved or shrunk if it wasn't in sight. The proof would let it shrink to nothing, so its size on the screen is only tested.
- Both of those rely on measuring the instruments, which is only tested.
- Every chance that's been found gets one note on the strip, and notes that overlap in time have different rows. Finding the chances, and the spin that their tags give, are only tested.

**Slow motion**

- Slow motion runs at a third of the speed, to the millisecond, at ten frames a second or more. When it's switched on is only tested.

### Only tested

- Turning momentum into motion: how far the tether has turned, and so where the craft and the net are. One test measures both kinds of momentum from positions alone, before and after random catches, and another before and after random throws.
- That a thrown piece gains 20 m/s at right angles to the tether, ahead for Brake and behind for Spin up, and that the craft moves no more than 3 mm.
- That 35 m is out of reach. In flights that catch all they can, a new piece's edge is over 3 m outside the open net's sweep.
- That pieces set off inside the horizon, and that every third one heads for the net of a rig that drifts with the traffic.
- That a drawing's shapes are measured rightly, and that the canvas agrees. A test reads 48 pixels just outside the circle of a piece of each kind, and 48 just inside. A flywheel's arrows and a probe's glow are marks that lie outside the circle, and needn't be in the net.
- That cinching on a forecast beat catches that piece, and leaves the forecast spin if it's caught alone. That a piece is in the forecast by the time it's 1.5 m inside the rim, at any spin. No test asks for five seconds' notice.
- That the net's sweep is clear of the real instruments, at 4 pixels to a meter or more, in 64 sizes of window, with the longest status line and with a long list of pieces.
- That in random flights, in six shapes of window, every piece that's due has a tag, and no tag is on the craft or the net. Those flights have throws. In the five fixed orbits, flown without throws, a tag keeps each place for at least 0.3 seconds unless there's a catch. In a crowd it may lie over another piece for a moment, most often on a small phone.
- The allowance on the page: with Space, the mouse and a finger, at 10, 25 and 50 frames a second, the net's drawing and the status line while it waits, its reopening, and starting over. In random flights, each release is compared with holding on a millisecond at a time.
- The ring of a piece that's across the rim, the color of the arrows, holds that are kept through R, and the report's rows.
- The throw buttons' figures, their size and place in 64 sizes of window, a second finger, held keys, the warning, the puff, and a thrown satellite's tag and lack of arrows. The tests check a figure's color only by its class.
- That the menu and the pause screen open as they should and scroll to all of their parts, and that the report shows a row, its totals and its buttons, in 64 sizes of window. Each row of a long list is read in the two smallest.
- That a second finger's tap leaves the page as the button's key does, and that Space does what Enter does in the pause screen and the report.
- That the right and middle mouse buttons change nothing, in 35 short sessions. A page test can't hold them, so test/mouse_buttons.mjs drives the built page.
- That a careful automatic pilot earns three stars in each of the five fixed orbits, and a greedy one is refused in all but the first.
- That the page saves a flight's pay, keeps the better of two tabs' records, and saves nothing for the pilot behind the menu.
- The rest of the page: keys, mouse and touch, interrupted gestures, pausing, the instruments' figures, the order of the load's rows, the report, phone layouts, and a few pixels of the rig, the tags and the strip.

The tests of 64 sizes of window run with a touch screen and without, but it's an emulated one. Tags are only tested without. The rest of the drawing has only been looked at. Nobody has listened to the sound, and only its switch is tested.

## What the owner has decided

- A piece counts as its circle. While any piece lies across the open net's rim, partly in and partly out, that circle is drawn, even if it has no tag. That ring is never green.
- A flywheel's arrows and a probe's glow are marks, and no part of the piece, so they may cross the rim.
- A flywheel's arrows run the way that it turns. They're orange when that's the way that the rig turns, and blue when it isn't. A rig with no spin momentum counts as clockwise.
- The ship goes by the dial, to a tenth of a turn a minute, in either direction. So it takes 8.04 rpm where the limit is 8.0.
- The ship's arrival cinches nothing.
- Starting over doesn't ask first.
- The rig may jump at a catch, and pieces may fade in within view.
- Shortcuts go by letter, and not by a key's place.
- The shortcuts work only during a flight, and not on the pause screen or in the report.
- The net waits for an arriving piece even if that makes the load too fast. A green piece that would leave first still wins.
- A press on the disabled Call the ship now works the net, as the sky does.
- The warning names Brake whenever Brake would slow the rig, even if it would throw the last piece.
- A piece gets its note only once it has set off, so some chances have under five seconds' notice.

## Where the brief was silent

- The craft, tether and net turn as one rigid body, with the load packed at the net's middle. There's no gravity or drag, and loose pieces pass behind the rig and each other without colliding.
- The net closes at the instant that you let go, unless it waits for a piece. It takes 0.4 seconds to open, and can't start until 0.3 seconds after the last cinch or throw. Letting go before it has started isn't a cinch.
- If the game is paused, a touch is interrupted or the ship arrives while the net is held open, it goes slack, catches nothing and waits for nothing. Leaving the window pauses the game.
- A piece that would have to start within 35 m to reach its target starts further out, and moves a little differently to get there on time.
- A throw button acts as it's pressed, and not as it's let go. A press on a disabled one doesn't reach the net.
- During the wait or a pause, the buttons keep their figures in gray, and the warning still names Brake. With nothing to throw, they show a dash.
- A thrown piece gets no tag or note for the moment in which it's leaving the net, since it can't be caught then.
- Positions are in whole millimeters, so about one button's figure in 250 wavers between two neighboring tenths. The throw leaves the one that's showing.
- The automatic pilot never throws.
- Below ten frames a second, the game slows down instead of jumping ahead.

## The code

site/src/rules has the rules, and site/src/picture draws them. site/src/game.stet holds the state, and the files beside it are the views, the keys, the pointers and the sound.

It uses Stet's look, dialog, data_table, shortcuts, tooltips and icons. It leaves out toasts, since a catch comes every few seconds and they would pile up over the play, so one status line does that job. Space isn't among the shortcuts, because they don't report a key's release. Esc is also heard at the window, because a tooltip that's showing would keep it.
