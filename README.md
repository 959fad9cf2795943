# Draft by Pneumatic Tube

This is a card draft in which you choose the tube that carries your leftovers. You and four rivals collect sets of parcels from five canisters, which travel through a generated office. A game takes a few minutes, and ends with a replay of who took what.

It's a web page of HTML and SVG, written in Stet. To start it, run `stet run --watch` and open the address that it prints. That needs Node 22.15 or later.

## How to play

Each clerk is dealt a canister of ten parcels. When a canister reaches you, pick one parcel to keep, and then a tube for the rest. You can click them, or press L, T, B, P, C or G for a parcel and 1 to 4 for a tube. When all five canisters are empty, the best collection wins.

### A few turns in office 1

Add `?office=1` to the page's address.

1. Canister A is at your desk, with 3 letters, 2 tea tins, 3 books and 2 clocks. Press L to pick a letter, and 1 to send the rest to Pip. You have 1 point.
2. The rivals take their turns, and canister D reaches you at tick 4. Press L again, and 4 to send the rest round your loop, which takes 9 ticks. A second letter is worth 2, so you have 3 points.
3. Canister C arrives at tick 5. Its letters say "+8", since a third letter is worth 3 and wins the letters' seal. Press L, and 3 to send the rest to Wren. You have 11 points.
4. Canister E arrives at tick 11. Press T to start a set of tea tins, and 4 to use your last loop. At tick 13, D is back from the loop, just as you left it.

### Scoring

The first letter or tea tin is worth 1, the first book or plant 2, and the first clock or gem 3. Each further parcel of a kind is worth one more, up to 5. Your best three sets score, and any other parcel costs 1. The first clerk to hold three of a kind wins its seal, which is worth 5. Equal scores share a place.

### Tubes

Each desk has three one-way tubes to other clerks, which take 1 to 5 ticks, and no two of them take the same time. It also has a loop of 7 to 9 ticks, which brings a canister back untouched. In a single game, a clerk may use their loop twice.

Canisters that arrive on the same tick are opened from A to E. Turns go to whoever is sent a canister, so some clerks get more than others. That's deliberate, since steering the turns is the game.

A tube that says "Back in 7 at best" gives the ticks of the quickest way back that begins with it, though the rivals may send the canister elsewhere. Every rival on the way keeps a parcel, so a way counts only if at least one would be left for you. Late in a game that can be a slower way, past fewer rivals. Of two equally quick ways, the one past fewer rivals is chosen. If no way counts, the tube says "Won't come back", and you can still use it.

Point at a tube, or give it the keyboard's focus, to light its way back. A tube with no way back lights only itself, as all of yours do while you hold a canister's last parcel. If one tube has the pointer and another has the focus, the one that got it last is lit, and when either leaves, the tube that has the other is.

### What you can know

Collections are hidden, but everyone signs each canister that they open. Your notebook works out what it can from the missing parcels, and so does each rival's. You can also watch the canisters travel, and you're told when a seal has gone. The rivals use neither. The page doesn't name a seal's winner during a game, but working that out by watching the desks is fair play.

Each row of your shelf says how many more of its kind you could get at best, whatever the tubes and turns, such as "Up to 4 more" or "None left". After your filled boxes that many stay open, and the rest are crossed out. The shelf counts only from what you know, and doesn't try to work out which rival took what, so fewer may really be left.

- A canister that you've opened counts for what you last saw in it, up to the number of parcels that it has now.
- Those that you haven't opened count for the parcels that you've never seen, up to the number that they have between them.
- A seal that has gone to a rival means that at least three of its kind are gone.

## A working week

"New week" starts a match of five games, Monday to Friday. Weeks are numbered from 1 to 19,999, and week W is played in offices 5W−4 to 5W, with their usual tubes and deals.

When a day ends, its places earn 5, 3, 2, 1 and 0 merits, and clerks who share a place each get its merits. The week's table ranks by merits, and then by total points. Clerks who are level on both share a place, and are listed as in a game's results. The table is on the notebook's Week page, with each clerk's place, points on each finished day, merits, total points and the loops that they began today with.

Whoever is first in the table as a day begins has one loop that day, and whoever is last has three. That goes for all who share those places. The rest have two, and so does everyone if all five are level, as on Monday. Unused loops don't carry over. The rivals choose as they do in a single game, with the loops that they have, and remember nothing of earlier days.

A day ends as a game does, and also shows the table, which now counts it. The ending says who will have one loop and who three, or on Friday who won the week. From there you can look at any finished day's results, replay and chart, which changes neither the table nor where you go on to.

## Saves and links

There is one save, by design, for either a game or a week. It's written in the browser after each of your moves. A reload returns to your turn, or to the latest ending if you haven't gone on, and another tab in the same game or week follows along. A first visit's office is saved at once, so it stays until you choose another. If the storage is full, or holds a save that can't be read, the office is kept in the address instead.

Only your own moves are saved, and a save needn't outlast a retuning of the rivals. After one, an old game or week plays out differently, and goes back without a word to just before the first of your moves that's no longer legal. A saved week resumes just before an illegal move, or one that's missing from an earlier day, without its later days.

The office's number in the toolbar copies a link to the same tubes and deal, and "Week 5 · Tuesday" copies `/?week=5`. That opens your saved week if it's week 5, and otherwise its Monday. A bad number is ignored, and a good week beats an office in the same address. "New game" and an office's link always give a single game, even in an office that your saved week is in. Opening a link leaves the save alone.

A game is unfinished from your first move until it ends, and a week until Friday ends, between days too. You're asked before "New game" or "New week" leaves one, and before a move in another office or a new game replaces its save, whichever tab that's in. "Go to that game" opens the newest save where it was left, and drops the move or new game that raised the question. A reload stays there. For the first second and a half of each such question, "Replace it" is dimmed and does nothing. A press that begins in that time never counts, however long it's held.

## Keys, notices and screens

The shortcuts go by the character typed, so the letter keys need a Latin layout. Tab and Enter work on any. A canister's last parcel is kept at once by its own key, and 1 to 4 answer that there's nothing to send.

When a move is refused, a notice says why for three seconds, and a screen reader announces it. It appears beside the parcels or the tubes, or at the window's edge if they're out of sight. It covers none of them, and a press goes through it to a pipe on the map. It goes sooner if you make a move or start a game, and "Pick a parcel to keep first" goes as soon as you pick one.

At a game's end, the chart "Who took what" follows the replay. If it doesn't fit, it scrolls sideways just far enough to show the selected turn, and the clerks' names stay beside their rows. If you scroll it by hand, it stays there until the turn, the day or the window's width changes, or you press Watch.

The map is one picture to a screen reader, so the notebook stands in for it, in text that everyone can see. Its Rivals page gives each rival's number of parcels, and then their tubes, quickest first and the loop last. Its Canisters page says where each canister is due, and in how many ticks. In a high-contrast theme, a filled box on the shelf is solid and an open one is a frame.

## What is proved

These hold for every deal and any moves. The files are in site/src/rules.

- **Cards** (game.stet). Every card is in just one canister or one collection. A move takes one card of the chosen kind from the open canister to its clerk, and moves no other. A clerk holds just the cards that the replay's record says they kept.
- **Arrivals** (game.stet, turns.stet). A canister goes down the tube that was chosen, which is one of that clerk's own, and is next opened at its end after exactly its ticks. Canisters are opened in the order of their ticks and letters.
- **Moves and the end** (game.stet). Every legal move is accepted, an illegal one changes nothing, and nobody is sent an empty canister. A game is over just when every card is in a collection, which is after fifty turns.
- **Tubes and loops** (network.stet, game.stet). Each desk has the tubes and the loop described above, and feeds and is fed by three other desks. Nobody uses more loops than they began with, or is refused one that they have left. An ordinary deal gives each clerk two.
- **Rivals** (notebook.stet, office.stet, rivals.stet). A clerk's notebook has only the canisters that they opened, as each was then. A rival who has seen and done the same in two games, with the same tubes and loops, makes the same move in both. A rival always finds a legal move, and making it can't panic or hang.
- **Ways back** (game.stet, network.stet). The way that's found begins with the chosen tube, follows the tubes to your desk and leaves you a parcel. No other such way is quicker, or as quick and past fewer rivals. None is found just when none exists, even by a rival's loop or past one rival twice.
- **The shelf** (supply.stet). A row's figure is never less than the number that are really left, and it never rises. Nor does that figure plus the number that you've kept, so a crossed-out box can never be filled. A figure depends only on your notebook, how full each canister is, and whether that kind's seal counts as gone.
- **Seals and places** (standings.stet). A seal goes to the first clerk with three, and to nobody else, and is worth 5. The results list each clerk once, best first, in a place that's one more than the number who scored higher.
- **The week** (merits.stet, week.stet). The table's points, merits and places, and each day's office and loops, are as described above. Nobody has more loops than a clerk who's behind them. The table counts each finished day once and nothing else, and you can go on just when a day before Friday has ended. Each day is an ordinary game, so all of the above holds in it.
- **Saves** (saved.stet). A save has just the moves that you made on each day. Restoring any save makes its moves in order, up to the first illegal one, and makes no other for you. It gives the latest day its loops, stops at your turn or at the end, and can't panic. It drops later days only after one with an illegal or a missing move, or after Friday.

It's also proved, in site/src/app.stet, that the page never saves without first checking whether that would replace an unfinished game or week. The check itself is only tested, and nothing else about the page is proved. All of the proofs assume that memory doesn't run out.

Two things are checked at run time, with a panic if they fail. Each move in a replay has to be legal, and the day that you go on from has to have been played with the right loops.

## What is only tested

These parts of the rules are tested, mostly on generated games.

- Each canister is dealt ten parcels, generating an office ends, and so does the search for a way back. No pipe is drawn over another.
- Sets and strays score as described, a total adds them to the seals, and a parcel changes your score by what it says. Clerks who are level in the week's table are in the right order.
- A notebook's clues are complete and name the right clerks, and what it's certain of is true.
- The shelf's figures fall as far as described, and are the true counts when you know what every canister holds. A seal counts as gone whichever rival won it, and for no other reason.
- A replay passes through the same states as its game, and a save comes back as the very same game or week, with its deal and its rivals' moves.
- The rivals are balanced, and follow their habits, in a few dozen fixed games. Given the choice, Wren follows hers at least nine times in ten, and Otto his at least seven.

The page is tested on a few fixed games and weeks, so retuning the rivals means working out many of the expected figures again.

- It starts each game in the right office with the right loops, and shows the rules' hands, ways back, shelf, scores, chart and replay. A whole game or week can be played by the keys.
- It shows nothing that you may not know. Its text, pictured parcels, tooltips and labels are compared with a model at every step of five games. A secret that's told only by a color, a position or a sound wouldn't be noticed.
- Saves, links and the questions before replacing a save work as described, with several tabs, a frozen tab, full storage and a refused clipboard.
- Nothing on the shelf, the Canisters, Rivals and Week pages or a day's ending is cut off or overlaps, at 1366 and 340 pixels wide. The notices and the chart behave as described in several windows, and the shelf's boxes can be told apart in high-contrast themes.

Stet's pages are experimental. This one has only been tried in Chromium, and never with a real phone or screen reader. Nothing checks how the bell sounds.

## Working on the code

    stet prove           # proves the claims
    stet test --scripts  # runs the tests, which need Chromium and Python
    stet release         # writes site/dist, to be served at the top of a site

In site/src, rules/ is the game, and has no vars or views. The pipes are laid out in map/, and the page is drawn in views/. Five files run it between them.

- session.stet holds the game or week on the screen.
- clock.stet plays out the rivals' turns.
- choice.stet tracks the picked parcel and the lit tube.
- saving.stet guards the save.
- links.stet reads and writes addresses.

Each subject has a .tests file, and the players, saves and helpers that they share are in testing/. Any text, tooltip or label that's added to the page has to be added to the model in secrets/ too, and secrets.tests says where. The scripts in test/ do what a page test can't.

The page uses Stet's look, icons, data table, dialogs, tabs, toasts, floating panel, tooltips and shortcuts. It leaves out extra/zoomable, since the map always fits its frame, and a double click to zoom would also send a canister down the pipe under it. The shelf is a plain list, since each row is a picture of a set and not cells of data. A refused move's notice isn't a toast, since a toast can't keep clear of the tray as the page scrolls, or be taken back when you pick a parcel.
