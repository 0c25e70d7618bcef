# Reviews

Bugs 1 to 3 below have been fixed, and so have the missing warning about the history and the scroll that moved a slider. The owner has accepted the answers to the other questions, which README.md gives.

## 2027-01-08, at 7fdc707

I ran the built page in headless Chromium 156 with no GPU, mostly by real key, mouse and touch events, and read back the sounds that it handed to Web Audio. I didn't listen to it.

### Bugs

**1. Holding a key down silences the music, on a machine that draws slowly.**

- **Input:** Open the opening street at 1280 by 800, where this machine draws about 21 frames a second. Choose "Until I call red", set the tempo to 70, and turn the light green. Put the focus on Tempo, and hold the right arrow for 3 s, repeating 30 times a second.
- **Right answer:** The music speeds up to 160 and misses nothing. SPEC.md says "Edits never make the tempo stumble", and README.md says that no edit stops the music. The page isn't frozen: it takes every key, and draws about 18 frames a second, none more than 0.13 s apart.
- **What it did:** No note sounded for about 2.9 s, in three tries of three, and there was no message. The music came back when the key was let go, without the notes that it had missed.
- **Also seen:**
  - It's the same at 20 or 25 repeats a second, at 1024 by 768, and at 1920 by 1080.
  - Holding Ctrl+Z for 5 s left up to 5.5 s between kicks, with a history of 5 steps or of 1,000. Holding Q, which does nothing, left 5 s.
  - At 390 by 844, with the processor slowed three or four times, tapping dashes six times a second left 2 s or more between kicks in two tries of four.
- **Not seen** when the tempo was dragged by the mouse, with Ctrl+Z at 15 repeats a second or fewer, or with the drawing switched off. So a machine with a GPU may not show it. I had none to try.

**2. A small phone on its side gets the upright layout, with no dash on the first screen.**

- **Input:** Open the opening street at 667 by 375, as on an iPhone SE on its side, or at 640 by 360.
- **Right answer:** The street lies across the screen, as it does at 740 by 360 and 844 by 390. README.md says "On a phone that's on its side, the start button stands beside it", and keeps the street that runs down the screen for an upright phone.
- **What it did:** At 667 by 375 the street runs down the screen, 1,286 pixels long, with the start button over it. The first dash is 476 pixels down, and no scrolling shows more than about a third of the 16 steps, so the picture can't be read as the score.

### For the owner to decide

README.md allows each of these, and I saw each one.

- **With storage nearly full, New street can lose a street without a word.** If there's room for the route and not its history, no warning shows. After N and a reload, Undo brings nothing back. Should the page say that its history isn't being saved?
- **A change of swing can take over a bar to be heard in a hidden tab.** At 160, where a bar is 1.5 s, a change from another tab took 2.2 s. The ticket says "within a bar".
- **Two tabs that save at the same instant lose one change.** I tapped a different dash in each, by script, and one walnut was in neither the route nor its history. A person is unlikely to manage it.
- **A late tap on the leg that's marked "next" plays it twice.** On the route A, B, C, tap B after red's second bar begins. Nothing on the page changes, but after the turn B is next again. Any other leg would have been marked "then".

### Tried, and found right

- 16 random routes with mixed swings, at tempos from 70 to 160, against a score worked out separately. All 22,946 cracks, pecks, layings and engine notes were there, within 4 ms, with none extra.
- 12 minutes of music under random taps, menus, Undo, Redo and changes to the route. It never stopped or showed an error. Nor did 60 starts and stops slow it.
- Dragging a leg, N and Undo while a leg is lifted, a double click in Remove, and the Swing menu left open through a turn.
- Undo held down on a linked route and then a reload, Make this mine and then Back, a frozen tab, and a browser that refuses storage.
- 16 legs at 14 window sizes from 320 to 1920 wide, with and without the notice. Every control could be reached, and nothing scrolled sideways.

### What's called proved

In a scratch copy I made four slips at once, and all 147 claims were still proved. README.md now names these gaps. The committed program has none of the slips.

- Any edit forgets the leg that was tapped.
- New street on a linked route also does Make this mine.
- A tapped leg stays next for ever.
- Every other peck comes a tick late.

The first two also passed journey.tests, travel.tests, signpost.tests and keeping.tests, so each could use a test. I ran no other tests on them, and none on the last two.

## 2027-01-08, at a280bb1

A second review of the same code, which looks where the first didn't. I ran the built page in headless Chromium 156, and measured its sound without listening. I didn't retry the two bugs above.

### Bugs

**3. After the browser restarts its graphics, the road is gone and the picture is never wiped.**

- **Input:** Open the opening street at 1280 by 800, and turn the light green. Make Chromium restart its graphics process, by the DevTools command `Browser.crashGpuProcess`. A user meets such a restart when a graphics driver resets, or a phone reclaims that process from a browser in the background. I could only bring it on by the command.
- **Right answer:** The street is drawn as before, since the browser hands the canvas back and the page goes on drawing. SPEC.md says that "the picture can be read as the score".
- **What it did:** The road, its dashes and the sidewalks vanished, and each frame was painted over the last. Within 12 s the signs and the stop line had burned to white, and every lane was a smear of vehicles, with crows among them. After Stop and Sweep up, the caption said "The road is bare" while the swept walnuts were still in the picture. The music went on, and there was no message.
- **Also seen:** It happened in five tries of five: with a GPU emulated in software and with none, at 390 by 844, and with the tab hidden at the time. Stopping, New street and waiting 30 s didn't mend it. Changing the window's width did.

### For the owner to decide

I saw each of these, and neither SPEC.md nor README.md rules it out.

- **One tap in a tab with an older page loses newer work for good.** README.md names this gap. I left the page from 974ff0a open. In a new tab I gave street B 75% swing, pressed N and added a walnut. One tap in the old tab then took all three out of the route and its history, with no message. The ticket says that such a tab needn't read the new saves, but not that it may erase them.
- **On a phone, a scroll that starts on a slider moves the slider.** At 390 by 844, a swipe straight down from the left end of Tempo scrolled the page, and also saved a tempo of 70 in place of 120. Undo is then off the screen. The same swipe on Volume set it to 0.
- **New street sets Green lasts back to 8 bars,** even from "Until I call red". It leaves Swing alone, which stands next to it.
- **Each arrow press on Tempo is a step to undo,** though a whole drag is one. Going from 70 to 160 by the keys would use 90 of the 1,000 steps.

### Tried, and found right

- 3,000 random edits, changes to the route, Undos, Redos and reloads, by script, against a model written separately. The saved route, the dashes and the leg on show matched after each, and so did the full history of 1,000 steps at the end.
- Back to the page, with and without the browser's page cache, and with the music playing. A browser closed and reopened, and a tab closed partway through a slide of the tempo.
- 16 odd links, with bad escapes, other parameters, a repeated leg or two tempos. Each opened or was called damaged. Share with the clipboard refused, followed by an edit in another tab and a reload.
- The real output is silent at volume 0 and after Stop. It plays after seven quick presses of G, and starts again after the sound is taken away.
- Undo and Redo that grey out Add or Remove while its menu is open, a double click on a vehicle, and closing a menu by tapping the road. The keys with Caps Lock, high-contrast colors, and the vehicle and sign menus on a phone either way up.
