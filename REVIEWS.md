# Reviews

## 2027-01-08, of c0993a9

**No bug found.**

### What was tried

- **The rules, on the page in Chromium.** 201 games, singly and as whole weeks, with random or greedy moves, were compared with a separate model. That covered arrivals and their order, hands, gains, seals, scores, loops, ways back, what the desks say a rival has at least, the week's table and a reload at each ending. In about 19,000 states, no shelf figure rose or was below the true count, and the right boxes were filled and crossed out.
- **Every office.** All 99,999 get a map, with no pipe along another and no tube's time on a crossing. A fifth of them were played to the end by the rivals' rules.
- **Saves.** Two tabs moving at once, a stale tab, another tab saving during a question, Back, full and blocked storage, ten odd or damaged saves, and odd links. No unfinished game was replaced without a question. When a move can't be saved, the page says so.
- **Controls.** Double clicks, a held key, Ctrl, Alt, Caps Lock and the number pad, keys behind a dialog, stepping and interrupting a replay, and changing its day while it plays.
- **Layout.** Turns and endings at seven widths from 340 to 1366, and a high-contrast theme. No real screen reader or other browser was tried, and nobody listened to the bell.

### For the owner to decide

1. **Should the shelf give the true count?** It counts from what you know, to keep collections secret, as README.md says. So you can still chase a clock that isn't coming. Play office 225 greedily: on your third, fourth and fifth turns the clocks say "Up to 2 more", but the last one went at tick 5. Of your 2,025 turns in the games above, 87% had a figure above the true count, and 32% had a row that said "Up to…" with none left. The true count would tell you each kind that a rival keeps.
2. **Should you be told when a saved week loses days?** Play week 5 greedily to Thursday, and change Tuesday's second move in the save to use the loop. A reload opens Tuesday at tick 3 without a word, and your next move erases the later days. You've accepted this for one game after a retuning of the rivals, but in a week it could cost all five.
3. **Is bold enough to mark a filled box?** In a high-contrast theme the shelf's boxes lose their backgrounds. The crosses show, but a filled box differs from an open one only by its bold number. See office 225 on your sixth turn.

### What's called proved

Three slips were made in a scratch copy, and the claims of supply.stet and saved.stet were still proved. The committed code has none of them, and README.md now calls those jobs only tested.

- `has_seal_gone` counted only Pip's seals, so the shelf's figures would tell you who won one. `shelf_never_peeks` shares that helper with the code that it checks.
- `Sitting.start` gave a single game three loops each.
- `Sitting.morning` gave everyone two loops on every day.

## 2027-01-08, a second review, of c86bd5a

**No bug found.** This one looked where the first didn't, again only in Chromium.

### What was tried

- **The map and the words, against each game's own chart.** In offices 1 to 160, every pipe joined the right desks, its arrows pointed the right way, and its time could be clicked. On all 1,584 of your turns, each canister was in the right pipe and in the right order, and the tray's news and the Canisters page's arrivals were true. Once, one canister hid another at a crossing (office 40, your second turn).
- **Touch.** A day of week 5 was played by taps on five emulated screens, from 320 by 568 to a tablet, two of them sideways. A swipe across a pipe sends nothing.
- **Saves, across versions and restarts.** Saves from two builds that had no weeks resumed at the same turn, and ended the same. A tab left open on either build didn't overwrite a newer week. A week survived quitting the browser, and killing it eight seconds after a move. Changing the settings or clearing the storage in another tab didn't disturb a turn.
- **The release.** `stet release` passed, and its site played week 19,999 under its own security policy, with a reload at each ending. The rules' tests also pass as JavaScript.
- **Other conditions.** Plain HTTP, a refused clipboard, four locales, a hidden and frozen tab, a game that ends behind a dialog, the Tab order, the accessibility tree, and when the bell is asked to ring. Four weeks in one tab leaked no elements, and Friday loaded in under two seconds with the processor slowed six times.

### For the owner to decide

The first review's three questions are still open.

4. **Should it be a secret who won a seal?** The shelf says only "A rival won this seal", but the seal goes at the very moment that the winner's count of parcels rises. Play office 225 greedily: at tick 5 the clocks' seal goes as Otto's desk changes from 2 parcels to 3, so all three are clocks. Watching named the winner of all 744 seals that went to rivals in the games above. README.md says that you're told when a seal has gone, but not that you can tell who has it. This is the kind of secret that question 1's cautious count is there to keep.
5. **Should "Replace it" be harder to hit by accident?** It can appear under the finger that has just chosen a tube. With an unfinished week saved, open `/?office=7` at 390 by 664, pick a parcel and scroll down 380 pixels. Tap the loop at (296, 399), and tap there again half a second later. A week that had reached Friday was gone, with no way back. A double click, or a second tap within about 0.3 seconds, is safely ignored.
6. **Should the keys work on other alphabets?** With a Russian or Greek layout, the C key doesn't pick a clock. On a French one, 1 to 4 need Shift. Tab and Enter still reach the parcels and tubes.
7. **Should a notice cover the tubes on a phone?** At 390 by 664, scroll just far enough to see all four tubes, and tap one before picking a parcel. "Pick a parcel to keep first" covers the lower two for three seconds, so if you do as it says and tap the loop, nothing is sent.
