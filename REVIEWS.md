# Reviews

## 2027-01-09, of dfb4431
Places are given as (column, row) on the grid of 192 by 108 cells.

### Bugs
1. **On a small phone held sideways, the logbook hides the glacier, and Now can't be pressed.**
   - Input: in a window of 568 by 320, open `?second=30`, tap Logbook, and then Back 10 seconds.
   - Right answer: Now and Try again can be pressed, the notice can be read, and there's some glacier to watch. README.md says that the page tells you when you're in the past, that Now returns, and that a red mark lets you watch a fall. Its layout tests cover only larger windows.
   - What it did: Now lies wholly under the zoom buttons, so no tap reaches it until the strip is closed. The toolbar covers most of the notice's words. At 667 by 331, only slivers of Now show between the zoom buttons, and at 640 by 280 it's below the window. At 667 by 375 Now can be pressed, but the hint covers most of the warning that a tool will begin a new try. At all of these sizes the strip covers the middle of the window, where a followed party is, and nearly all of the glacier.
2. **A followed party's caption says that it distrusts a track which it would trust.**
   - Input: open glacier 1 paused at second 100, choose Hurry, play, and pick second 105. With Look, tap the wary party at (86, 48). Or, with no order, open `?second=106` paused, and tap the bold party at (90, 77).
   - Right answer: "is probing its way, a step at a time". Each party began its probe on snow with no track, and another party has since stepped there. The track is half a second old at most, and has no flag. A bold party trusts such a track, as does anyone under Hurry, and the ticket says that a caption stays true to what the party is doing.
   - What it did: both captions end "is probing a track that it doesn't trust", so Hurry seems to be disobeyed. In ten minutes on glacier 1, the track was one that the party would trust for 99% of the time that any party had this caption under Hurry, and for 7% under Usual.
   - A caption is also false for the rest of a step whose ladder is lifted. It says "is probing its way", though the party has made no probe. The second point below has the input.

### For the owner to decide
The claims or README.md allow each of these. They were seen by running the rules, and not on the page.
- **A party can fall through the very bridge that its own probe has just found too weak.** It remembers and flags one cell, but a bridge can be several cells wide, with one thickness, and Hidden bridges draws it as one. On glacier 2, left alone, party 586 finds (37, 69) too weak at second 220.0. At 224.7 it steps on trust onto (38, 69), which is the same bridge, and falls. There were four such falls in sixteen runs of fifteen minutes. In ten minutes on glacier 1, parties stepped onto such a bridge 15 times while it was still too weak. Should SPEC.md's "snow that its own probe has found too weak" mean the whole bridge?
- **A party whose ladder is lifted in mid step puts its foot on flagged snow with no probe.** On glacier 1, lay a ladder at (33, 47) at second 100, and lift it as second 104 begins. Party 123, a wary one, finishes its step onto the flagged bridge. Should it draw back, as it does from an open hole? Help says that flagged snow is always probed.
- **Under Hurry, a party still probes an unflagged track where its own probe once found weak snow,** though the ticket says that nobody does. README.md says so, and it's rare: three times in ten minutes on glacier 1.

### What else was tried, with no bug found
- On the rules, 120 more glaciers for twenty minutes each, shared among the three orders, and 60 for twenty-five minutes, with random tools and orders for nearly half of that. Nothing panicked, no party stayed on a cell for over 31 seconds except to rest, and none took nine minutes between camps.
- Sixty glaciers for ten minutes of changing orders, most with tools aimed at climbers on bridges. Nobody was seen on air at more than five ticks in a row, and the two who reached five were there for under half a second.
- On the page, in Chromium with a software GPU: a run of tools and orders with new tries and long holds while paused, and then going back, replaying and Now, which gave the same counts, order and picture. An order and going back while the GPU was lost. Opening Help with Warm held down. Ctrl+C, and the orders' keys with the menu or Help open. 300 random steps, and some twenty window sizes.
