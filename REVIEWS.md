# Reviews

## 2027-01-09, of 9acde8a
This looked where the review below didn't, and the code is the same, so its findings still stand. Places are given as (column, row).

### Bugs
1. **On a touch screen, the zoom buttons cover Help, and at some widths Logbook too.**
   - Input: open the page at 844 by 390 in Chromium with a touch screen emulated, so that `(pointer: coarse)` matches. Tap the middle of Help.
   - Right answer: Help opens, as it does for a mouse at that size. This is one of the ticket's own window sizes, and someone with no keyboard has no other way to Help or the logbook.
   - What it did: Zoom in lies over Help's icon, and the tap zoomed the glacier. So did the same tap at 960 by 540. On a tablet of 810 by 1080, a tap on Logbook zoomed too, and the strip didn't open. Only a rim of each button is left. Help was partly or mostly covered at each width tried from 780 to 852 and from 900 to 980, and Logbook from 780 to 820. That takes in many tablets held upright, and phones held sideways. A test tab shows the overlap after `add_touch_screen`, which no test calls.
2. **A tap right on a climber often follows a different party.**
   - Input: open glacier 1 paused at second 100, at 1280 by 720. Choose Look, and zoom all the way in on (30, 76). Click the helmet at (30.46, 76.26), which is that of the last climber of a red party that's going west with no packs. Nobody of another party is within 100 pixels.
   - Right answer: that party is followed, as "A bold party, bound for North Depot, is trusting the footprints ahead". README.md and the hint both say "Tap a party to follow it".
   - What it did: the ring and the camera went to the green party below it, with "A wary party, taking 4 packs to Dome Camp, is probing a track that it doesn't trust". Running the page's choice for every party between columns 22 and 168 at that second, a tap dead on the last climber picks another party for 271 of 526. For the third climber it's 95 of 525, and for the leader 49 of 524.

### For the owner to decide
The first three were seen on the page, and the last by running the rules.
- **Should the counts and the hint let a tap through to the tool?** Open `?second=280`, go back ten seconds, and click or tap the panel of packs. Warm, which is the tool that the page opens with, is used on the ground behind the panel. That begins a new try, so Now is gone, with all that was done after second 270.
- **Should a pinch warm the glacier in the present?** The wait for a second finger is only in the past. At 390 by 844, paused at second 100, put fingers on pixels (150, 420) and (240, 460), a thirtieth of a second apart, and spread them. The strip gets a Warm mark, and second 161 has 11 hauling out and 55 rescued, where it would have had 16 and 49. So zooming in on a new try changes what's being compared.
- **A double click on Try again or Now also uses the tool,** since the button has gone by the second click. The try that was meant to be left alone begins with Warm.
- **A flag can stand far from the snow that it marks,** as README.md allows. In eight runs of ten minutes, about one in 200 was over five cells away, and the furthest was nine and a half, on glacier 3.

### What else was tried, with no bug found
- Six hours of the rules on glacier 1 under Usual, and on glacier 2 under Hurry. Deliveries held steady, holes kept opening, and no party took seven minutes between rests.
- The start of glaciers 0 to 4,999. Firm ice joins every party to every camp.
- Hauls that count as falls though no hole opened. There was one in 2,279, over eight runs, half of them with warmed slopes.
- In Chromium with a software GPU, by raw mouse, touch and key events: 17 seconds of the strip and its 32 red marks by finger (one tap at 390 wide went to the mark two pixels away), two-finger taps, closing Help and the Orders list in the past, letting go of Warm over the toolbar, Caps Lock, going back after Warm was held at 240 frames a second, the browser's Back after Another glacier, and addresses with negative, huge or malformed numbers. Nothing was tried on a real GPU or a real phone.

## 2027-01-09, of dfb4431
Places are given as (column, row) on the grid of 192 by 108 cells.

### Bugs
1. **On a small phone held sideways, the logbook hides the glacier, and Now can't be pressed.**
   - Input: in a window of 568 by 320, open `?second=30`, tap Logbook, and then Back 10 seconds.
   - Right answer: Now and Try again can be pressed, the notice can be read, and there's some glacier to watch. README.md says that the page tells you when you're in the past, that Now returns, and that a red mark lets you watch a fall. Its layout tests cover only larger windows.
   - What it did: Now lies wholly under the zoom buttons, so no tap reaches it until the strip is closed. The toolbar covers most of the notice's words. At 667 by 331, only slivers of Now show between the zoom buttons, and at 640 by 280 it's below the window. At 667 by 375 Now can be pressed, but the hint covers most of the warning that a tool will begin a new try. At all of these sizes the strip covers the middle of the window, where a followed party is, and nearly all of the glacier.
2. **A followed party's caption says that it distrusts a track which it would trust.**
   - Input: open glacier 1 paused at second 100, choose Hurry, play, and pick second 105. With Look, tap the wary party at (86, 48). Or, with no order, open `?second=106` paused, and tap the bold party at (90, 77).
   - Right answer: "is probing its way, a step at a time". Each party began its probe on snow with no track, and another party has since stepped there. The track is half a second old at most, and has no flag. A bold party trusts such a track, as does anyone under Hurry, and the ticket says that a caption stays true to what the party is doing.
   - What it did: both captions end "is probing a track that it doesn't trust", so Hurry seems to be disobeyed. In ten minutes on glacier 1, the track was one that the party would trust for 99% of the time that any party had this caption under Hurry, and for 7% under Usual.
   - A caption is also false for the rest of a step whose ladder is lifted. It says "is probing its way", though the party has made no probe. The second point below has the input.

### For the owner to decide
The claims or README.md allow each of these. They were seen by running the rules, and not on the page.
- **A party can fall through the very bridge that its own probe has just found too weak.** It remembers and flags one cell, but a bridge can be several cells wide, with one thickness, and Hidden bridges draws it as one. On glacier 2, left alone, party 586 finds (37, 69) too weak at second 220.0. At 224.7 it steps on trust onto (38, 69), which is the same bridge, and falls. There were four such falls in sixteen runs of fifteen minutes. In ten minutes on glacier 1, parties stepped onto such a bridge 15 times while it was still too weak. Should SPEC.md's "snow that its own probe has found too weak" mean the whole bridge?
- **A party whose ladder is lifted in mid step puts its foot on flagged snow with no probe.** On glacier 1, lay a ladder at (33, 47) at second 100, and lift it as second 104 begins. Party 123, a wary one, finishes its step onto the flagged bridge. Should it draw back, as it does from an open hole? Help says that flagged snow is always probed.
- **Under Hurry, a party still probes an unflagged track where its own probe once found weak snow,** though the ticket says that nobody does. README.md says so, and it's rare: three times in ten minutes on glacier 1.

### What else was tried, with no bug found
- On the rules, 120 more glaciers for twenty minutes each, shared among the three orders, and 60 for twenty-five minutes, with random tools and orders for nearly half of that. Nothing panicked, no party stayed on a cell for over 31 seconds except to rest, and none took nine minutes between camps.
- Sixty glaciers for ten minutes of changing orders, most with tools aimed at climbers on bridges. Nobody was seen on air at more than five ticks in a row, and the two who reached five were there for under half a second.
- On the page, in Chromium with a software GPU: a run of tools and orders with new tries and long holds while paused, and then going back, replaying and Now, which gave the same counts, order and picture. An order and going back while the GPU was lost. Opening Help with Warm held down. Ctrl+C, and the orders' keys with the menu or Help open. 300 random steps, and some twenty window sizes.
