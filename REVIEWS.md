# Reviews

## 2027-01-08, at fafd952

### What was tried

- **The rules:** 54 whole games, six on each glacier, from careful play to scribbling. Every tick was checked by separate code for the total of water, the tongue against ice and itself, the blue warning, melting beyond the lick, the time and the freezes. One licking tick in five was searched for crumbs of old ice. Every evening was written out, opened again and slept on. No rule broke.
- **The page, in Chromium:** double clicks and taps, a held Enter, Escape through stacked dialogs, letting go outside the picture, several tabs, full and blocked storage, the saved picture, glacier 6's cold pockets, and evenings in windows from 320 pixels wide up.
- **What's called proved:** seven slips were planted in a copy, and `stet prove` passed them all. README.md now says what those claims leave out.

### Bugs, worst first

**1. An older evening that the browser refused can replace a later one from another tab.** It needs the storage to be full for a while, so it will be rare.
- Input: keep a first evening on glacier 1 (`nearly_free`, at 89%), with glacier 2 open. In tab A, with the storage full (`set_storage_full`), let day 2 pass. Make room again. Open tab B, which shows the first evening, win on day 2, and close it. In tab A, go by the map to glacier 2 and back to 1, without playing. Open a new tab.
- Right: "Búri is free!", with portraits of 89% and 90%. README.md says "Of two tabs on a glacier, the evening that was reached last is kept", and that any evening which the browser did store stays kept.
- Seen: "The second day ends", with 89% and 89%, and the map says "Game waiting". The winning portraits are gone, and nothing asked. The record survives.

**2. On a small phone, a winning evening opens scrolled past its portraits, and the ending can't be seen.** Scrolling up brings them back.
- Input: with a touch screen, win glacier 1 on day 2 at 320 by 568 or 360 by 640. Or open a kept win of glacier 9 at 667 by 375, 375 by 667 or 360 by 640.
- Right: the evening opens with its portraits in view. SPEC.md says "Each day ends with a portrait", and README.md "Winning the ninth shows an ending, with the stars out of 27".
- Seen: the dialog opens scrolled down to its buttons. On glacier 1, none of the portraits shows at 320 by 568, and only their lower 43% at 360 by 640. On glacier 9 at 667 by 375, the left half of the dialog is blank, and the portraits, "Búri is free!" and the stars out of 27 are all out of sight. Only the lower 11% of its portraits shows at 375 by 667, and none at 360 by 640. At 390 by 844 all is well.

### For the owner to decide

- **Refrozen crumbs still hang in the air,** which is README.md's open question. The ticket's case 1 with a refrozen block leaves all eight cells, with no puff. Of the 54 games, 42 had a crumb in a portrait, with up to seven in one. Of the 12 in the scripted wins, 11 lie over the god and count against his 90%. So the specks that the ticket complains of are still in most games.
- **A double click starts the clock.** The second press on "Begin day 2", "Next glacier", "Try this one again" or the agreeing "Start over" usually lands on the picture, and begins the day. Three seconds later the time had gone up by 3.1 s with nothing held. That counts against par, and a first dawn's name and news are gone before they can be read.
- **The map can lose an evening without asking, once another tab has dropped it.** Open the same win in two tabs, and press "Try this one again" in one. The other still shows the portraits, but after a visit to another glacier it comes back to a first dawn. That follows the rules for tabs, but README.md also says that leaving by the map loses only an unfinished day.
- **Ignoring blue can win glacier 7.** README.md has that tested by just two routes. The scripted player, with a few random detours, won there on day 3 with five freezes. That was one of 6 such games on the last three glaciers, and 60 more with only the drains moved all lost.
