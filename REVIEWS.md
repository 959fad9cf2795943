# Reviews

## 2027-01-08, of c0993a9

**No bug found.**

### What was tried

- **The rules, on the page in Chromium.** 201 games, singly and as whole weeks, with random or greedy moves, were compared with a separate model. That covered arrivals and their order, hands, gains, seals, scores, loops, ways back, what the desks say a rival has at least, the week's table and a reload at each ending. In about 19,000 states, no shelf figure rose or was below the true count, and the right boxes were filled and crossed out.
- **Every office.** All 99,999 get a map, with no pipe along another and no tube's time on a crossing. A fifth of them were played to the end by the rivals' rules.
- **Saves.** Two tabs moving at once, a stale tab, another tab saving during a question, Back, full and blocked storage, ten odd or damaged saves, and odd links. No unfinished game was replaced without a question. When a move can't be saved, the page says so.
- **Controls.** Double clicks, a held key, Ctrl, Alt, Caps Lock and the number pad, keys behind a dialog, stepping and interrupting a replay, and changing its day while it plays.
- **Layout.** Turns and endings at seven widths from 340 to 1366, and a high-contrast theme. No real screen reader or other browser was tried, and nobody listened to the bell.

### For the owner to decide

1. **Should the shelf give the true count?** It counts from what you know, to keep collections secret, as README.md says. So you can still chase a clock that isn't coming. Play office 225 greedily: on your third, fourth and fifth turns the clocks say "Up to 2 more", but the last one went at tick 5. Of your 2,025 turns in the games above, 87% had a figure above the true count, and 32% had a row that said "Up to…" with none left. The true count would tell you each kind that a rival keeps.
2. **Should you be told when a saved week loses days?** Play week 5 greedily to Thursday, and change Tuesday's second move in the save to use the loop. A reload opens Tuesday at tick 3 without a word, and your next move erases the later days. You've accepted this for one game after a retuning of the rivals, but in a week it could cost all five.
3. **Is bold enough to mark a filled box?** In a high-contrast theme the shelf's boxes lose their backgrounds. The crosses show, but a filled box differs from an open one only by its bold number. See office 225 on your sixth turn.

### What's called proved

Three slips were made in a scratch copy, and the claims of supply.stet and saved.stet were still proved. The committed code has none of them, and README.md now calls those jobs only tested.

- `has_seal_gone` counted only Pip's seals, so the shelf's figures would tell you who won one. `shelf_never_peeks` shares that helper with the code that it checks.
- `Sitting.start` gave a single game three loops each.
- `Sitting.morning` gave everyone two loops on every day.
