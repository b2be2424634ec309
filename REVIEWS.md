# Reviews

## 2027-01-08, at fafd952

### What was tried

- **The rules:** 54 whole games, six on each glacier, from careful play to scribbling. Every tick was checked by separate code for the total of water, the tongue against ice and itself, the blue warning, melting beyond the lick, the time and the freezes. One licking tick in five was searched for crumbs of old ice. Every evening was written out, opened again and slept on. No rule broke.
- **The page, in Chromium:** double clicks and taps, a held Enter, Escape through stacked dialogs, letting go outside the picture, several tabs, full and blocked storage, the saved picture, glacier 6's cold pockets, and evenings in windows from 320 pixels wide up.
- **What's called proved:** seven slips were planted in a copy, and `stet prove` passed them all. README.md now says what those claims leave out.

### Bugs, worst first

**1. An older evening that the browser refused can replace a later one from another tab.** It needs the storage to be full for a while, so it will be rare.
- Input: keep a first evening on glacier 1 (`nearly_free`, at 89%), with glacier 2 open. In tab A, with the storage full (`set_storage_full`), let day 2 pass. Make room again. Open tab B, which shows the first evening, win on day 2, and close it. In tab A, go by the map to glacier 2 and back to 1, without playing. Open a new tab.
- Right: "Búri is free!", with portraits of 89% and 90%. README.md says "Of two tabs on a glacier, the evening that was reached last is kept", and that any evening which the browser did store stays kept.
- Seen: "The second day ends", with 89% and 89%, and the map says "Game waiting". The winning portraits are gone, and nothing asked. The record survives.

**2. On a small phone, a winning evening opens scrolled past its portraits, and the ending can't be seen.** Scrolling up brings them back.
- Input: with a touch screen, win glacier 1 on day 2 at 320 by 568 or 360 by 640. Or open a kept win of glacier 9 at 667 by 375, 375 by 667 or 360 by 640.
- Right: the evening opens with its portraits in view. SPEC.md says "Each day ends with a portrait", and README.md "Winning the ninth shows an ending, with the stars out of 27".
- Seen: the dialog opens scrolled down to its buttons. On glacier 1, none of the portraits shows at 320 by 568, and only their lower 43% at 360 by 640. On glacier 9 at 667 by 375, the left half of the dialog is blank, and the portraits, "Búri is free!" and the stars out of 27 are all out of sight. Only the lower 11% of its portraits shows at 375 by 667, and none at 360 by 640. At 390 by 844 all is well.

### For the owner to decide

- **Refrozen crumbs still hang in the air,** which is README.md's open question. The ticket's case 1 with a refrozen block leaves all eight cells, with no puff. Of the 54 games, 42 had a crumb in a portrait, with up to seven in one. Of the 12 in the scripted wins, 11 lie over the god and count against his 90%. So the specks that the ticket complains of are still in most games.
- **A double click starts the clock.** The second press on "Begin day 2", "Next glacier", "Try this one again" or the agreeing "Start over" usually lands on the picture, and begins the day. Three seconds later the time had gone up by 3.1 s with nothing held. That counts against par, and a first dawn's name and news are gone before they can be read.
- **The map can lose an evening without asking, once another tab has dropped it.** Open the same win in two tabs, and press "Try this one again" in one. The other still shows the portraits, but after a visit to another glacier it comes back to a first dawn. That follows the rules for tabs, but README.md also says that leaving by the map loses only an unfinished day.
- **Ignoring blue can win glacier 7.** README.md has that tested by just two routes. The scripted player, with a few random detours, won there on day 3 with five freezes. That was one of 6 such games on the last three glaciers, and 60 more with only the drains moved all lost.

## 2027-01-08, at 91be221

This looked where the review above didn't. The code is the same, so that review's two bugs are still open.

### What was tried

- **Steering:** 6,000 random scribbles that ended on a held pointer, and 3,000 runs of arrows. The tip never stalled short of the pointer, unless it met rock or froze. Eight runs of arrows stopped, each after curling back on itself. A scripted player with only the arrows won eight of the nine glaciers, and reached 84% on glacier 8.
- **The glaciers:** none starts with a crumb, and holding where each first dawn says to takes the tip there.
- **Old and damaged storage:** the page with 9,999 glaciers (0b3ce7e) was built and played, and what it stored opened as README.md says. Six kinds of damaged text under the storage keys each left a fresh, working game.
- **The page, in Chromium:** 30, 144 and 240 frames a second, turning a phone during a lick, 40 trips through the map, other buttons and keyboards, short windows, large text, high contrast, and a restart of the browser's graphics.

### Bugs, worst first

**1. If the browser's graphics restart, the god and the ice vanish, and the saved picture has no god in it.** A browser does that after a graphics driver resets, for example. No kept game is lost, and a reload brings the picture back.
- Input: start Chromium with GPU canvases (`--enable-gpu --use-gl=angle --use-angle=swiftshader --enable-unsafe-swiftshader --ignore-gpu-blocklist --enable-gpu-rasterization`). Open a third evening on glacier 1, and send the DevTools command `Browser.crashGpuProcess`. Wait ten seconds, press "Save the portraits", and then "Try this one again".
- Right: the same portraits as before, on the page and in the file, and then a whole glacier. SPEC.md says "Each day ends with a portrait of how much of the god is showing".
- Seen: the evening's three portraits go blank. The file is saved with no warning, and its frames hold only outlines, water and refrozen ice. "Try this one again" then drops the game that the right picture could have been made from. The new game draws the sky and the cow, but no god, no salt and only the outline of the ice. A restart at a first dawn does the same.

**2. The advice flickers between two sentences, too fast to read.** It happens in ordinary play.
- Input: on glacier 1, drag the held pointer round (300, 420), (500, 420), (500, 500), (330, 480), (400, 440) and (650, 470) in the world's pixels, at two seconds a leg. Let go at blue, and press again at 36 °C. Watch the line below the picture for the first day.
- Right: a sentence stays long enough to be read, since it's there to tell the player what to do.
- Seen: it changed 90 times in 38 seconds. About 21 seconds in, it went between "Meltwater has refrozen against her tongue…" and "Follow the salt…" 15 times in one second, some for a single frame. Two of three other routes did the same, one with "A cold pocket is draining her warmth." By the rules' own ticks, the nine scripted wins peak at 4 to 19 changes in a second. The line is also a screen reader's status, though none was tried.

**3. On a phone on its side, the help opens scrolled past its start.** This is like bug 2 above, but in another dialog, and on full-size phones too.
- Input: with a touch screen at 844 by 390, 667 by 375 or 320 by 568, tap "Pause and help".
- Right: it opens at "How to play", with the paragraph that gives the goal.
- Seen: it opens scrolled down by 144, 159 and 178 pixels, which is as far as it goes, with the heading out of sight. Scrolling up brings it back. At 360 by 640 and 390 by 844 it opens at the top.

**4. On the smallest phone on its side, the advice and the par are printed over each other.**
- Input: with a touch screen at 568 by 320, open the first dawn of glacier 9.
- Right: both can be read. README.md says that each first dawn gives "a line on what's new".
- Seen: the line's last words, "the cold.", lie under the gauges' "Par 110 s". At 667 by 300 they just clear each other.

### For the owner to decide

- **Letting go at blue isn't always enough.** A scripted player that let go on the very tick that a stretch reached 12 °C still froze eight times, in three of its six games on glacier 5, and never on the other glaciers. With 0.3 s to react, it froze in 8 of 54 games, on five glaciers. No rule promises otherwise, but it costs a star, and the advice then says "Next time, let go when it turns blue."
- **In high contrast, the dialogs are see-through.** With forced colors, "Start this glacier over?" is mixed in with the help's text behind it, and the legend's four swatches are empty circles. The words can still be read.
- **The keys don't always work.** M does nothing in the pause or on an evening, where the Sound button can't be reached either. With a Russian layout, the P key doesn't pause.
- **Letting go of the left button is missed while the right one is down.** She licks on until both are up.
