# Draft by Pneumatic Tube

A card draft in which you choose the tube that carries your leftovers. You and four rivals collect sets of parcels from five canisters, which race through a newly generated office. A game takes a few minutes, and ends with a replay of who took what. A week is a match of five games.

It's a web page of HTML and SVG, written in Stet. Stet's pages are experimental, and this one has only been tried in Chromium.

    stet run --watch    # serves the page, and prints its address (needs Node 22.15 or later)
    stet prove          # proves the claims
    stet test --scripts # runs the tests (needs Chromium, and Python for the one script)
    stet release        # writes the site to site/dist, to be served at the top of a site

## What the owner has decided

The spec doesn't settle these.

- **One saved game is enough.** When you're asked whether to replace it, "Go to that game" opens the newest save where it was left, and drops the move or new game that raised the question. A reload stays there.
- **A save needn't outlast a retuning of the rivals.** Only your own moves are saved. So if the rivals are retuned, an old game plays out differently, and goes back without a word to just before the first of your moves that's no longer legal. A saved week needn't outlast one either.
- **Turns stay unequal.** Steering them is the game.
- **A screen reader is told the rivals' tubes.** The map is one picture to it, so the notebook stands in for the map, in text that everyone can see. Its Rivals page gives each rival's number of parcels, and then their tubes, quickest first and the loop last. No two of a desk's tubes take the same time, so that order is fixed. Its Canisters page says where each canister is due, and in how many ticks.
- **The shelf counts only from what you know.**
- **The page doesn't name a seal's winner during a game,** but working it out by watching the desks is fair play.
- **The shortcuts go by the character typed,** so the letter keys need a Latin layout. Tab and Enter work on any.

## How to play

When a canister reaches you, pick a parcel to keep, and then a tube for the rest. Point at a tube, or give it the keyboard's focus, to light its way back. If one tube has the pointer and another the focus, the one that got it last is lit, and when either leaves, the tube that has the other is. The keys are L, T, B, P, C and G for the parcels, and 1 to 4 for the tubes. A canister's last parcel is kept at once by its own key, and 1 to 4 answer that there's nothing to send.

When a move is refused, a notice says why for three seconds, and a screen reader announces it. It appears beside the parcels or the tubes, or at the window's edge if they're out of sight. It covers none of them, and a press goes through it to a pipe on the map. It goes sooner if you make a move, and "Pick a parcel to keep first" goes as soon as you pick one.

- **Tubes.** Each desk has three one-way tubes to other clerks, of 1 to 5 ticks. It also has a loop of 7 to 9 ticks, which brings a canister back untouched. In a single game, a clerk may use their loop twice.
- **Ways back.** Every rival who opens a canister keeps a parcel, so a way back counts only if at least one would be left for you. "Back in 7 at best" gives the ticks of the quickest way that counts, beginning with that tube. Late in a game that can be a slower way, past fewer rivals. Of two equally quick ways, it's the one past fewer rivals. The rivals may still send it elsewhere. If no way counts, the tube says "Won't come back" and lights only itself, and you can still use it. While you hold a canister's last parcel, each of your pipes lights only itself.
- **Sets.** A kind's first parcel is worth 1, 2 or 3, and each further one is worth one more, up to 5. Your best three sets score, and any other parcel costs 1. Equal scores share a place.
- **Seals.** The first clerk to hold three of a kind gets 5 more, so a slow tube can cost someone the race.
- **Turns** go to whoever is sent a canister, so some clerks get more than others.
- **Secrets.** Collections are hidden, but everyone signs each canister that they open. Your notebook works out what it can from the missing parcels, and so does each rival's. You're also told when a seal has gone, and can watch the canisters travel. The rivals use neither.
- **What's still to be had.** Each row of your shelf says how many more of its kind you could get at best, such as "Up to 4 more" or "None left", whatever the tubes and turns. After your filled boxes that many stay open, and the rest are crossed out. A figure never rises during a game, and a crossed-out box can never be filled. In a high-contrast theme, a filled box is solid and an open one is a frame.
- **The shelf keeps the secrets too,** so it counts from what you know, and fewer may really be left. A canister that you've opened counts for what you last saw in it, up to the number of parcels that it has now. Those that you haven't opened count for the parcels that you've never seen, up to the number that they have between them. A seal that has gone to a rival means that at least three of its kind are gone. The shelf doesn't try to work out which rival took what.

When a game ends, the chart "Who took what" follows the replay. If it doesn't fit, it scrolls sideways just far enough to show the selected turn, and the clerks' names stay beside their rows. You can scroll it by hand, and it stays there until the turn, the day or the window's width changes, or you press Watch.

Your game is saved in the browser after each move. A first visit's office is saved at once, so it stays until you choose another. If the storage is full, or holds a save that can't be read, the office is kept in the address instead. The office's number copies a link to the same tubes and deal. There's one saved game or week, and opening a link leaves it alone. If it's unfinished, you're asked before a move in another office or a new game replaces it, whichever tab that's in. For the first second and a half of each such question, "Replace it" is dimmed and does nothing. A press that begins in that time never counts, however long it's held.

## A working week

"New week" starts a match of five games, Monday to Friday. Weeks are numbered from 1 to 19,999, and week W is played in offices 5W−4 to 5W, with their usual tubes and deals.

- **Merits.** When a day ends, its places earn 5, 3, 2, 1 and 0 merits, and clerks who share a place each get its merits. The week's table ranks by merits, and then by total points. Clerks who are level on both share a place, and are listed as in a game's results.
- **Loops.** Whoever is first in the table as a day begins has one loop that day, and whoever is last has three. That goes for all who share those places. The rest have two, and so does everyone if all five are level, as on Monday. Unused loops don't carry over. Rivals choose as they do in a single game, with the loops that they have, and remember nothing of earlier days.
- **The table** is on the notebook's Week page. It has each clerk's place, points on each finished day, merits and total points, and the loops that they began today with.
- **Endings.** A day ends as a game does, and with the table, which now counts it. The ending says who will have one loop and who three, or on Friday who won the week. From any ending you can look at any finished day's results, replay and chart, which changes neither the table nor where you go on to.
- **Links.** The toolbar's "Week 5 · Tuesday" copies `/?week=5`. That opens your saved week if it's week 5, and otherwise Monday. A bad week number is ignored, and a good one beats an office in the address. New game and an office's link always give a single game, even in an office that your saved week is in.
- **Saving.** A week takes the place of the one saved game. A reload returns to your turn, or to the latest ending if you haven't gone on, and another tab in the same week follows. A week is unfinished from your first move until Friday ends, between days too, and you're asked before it's left or replaced. A saved week with an illegal move resumes just before it, without the later days. So does one with a move missing from an earlier day.

## The rules that it keeps

The rules are in site/src/rules, which has no vars or views. These are **proved**, for every deal and any moves. The *record* is the list of turns that the replay shows.

| Rule | What's proved | Where |
|-|-|-|
| Every card is in one canister or one collection. | Each card is listed in just one place. A move takes one card of the chosen kind from the open canister to its clerk, and moves no other. A clerk holds just the cards that the record says they kept. | game.stet |
| Canisters arrive after exactly their tube's ticks. | The record has the tube that was chosen, which is one of that clerk's own. A canister is next opened at the end of its last tube, after just that many ticks, and the clock can't pass one that's due. | game.stet |
| Simultaneous arrivals queue in a fixed order. | Canisters are opened in order of their tick, and then from A to E. | game.stet, turns.stet |
| Rivals infer only from canisters that they opened. | A clerk's notebook has only the canisters that they opened, with the cards and signatures that each had then. If two games have the same tubes, and a rival began with as many loops and has seen and done the same in both, they make the same move. | game.stet, notebook.stet, office.stet |
| A rival never stops the game. | A rival with a canister open always finds a legal move, and making it can't panic or hang. | rivals.stet, office.stet |
| The game ends when the canisters are empty. | It's over just when every card is in a collection, which is after fifty turns. Nobody is sent an empty canister, every legal move is accepted, and an illegal one changes nothing. | game.stet |
| Each desk has three tubes and a loop. | The tubes go to three different clerks and take 1 to 5 ticks, from quickest to slowest. The loop comes back in 7 to 9. Each desk is fed by three others. | network.stet |
| Nobody uses more loops than they're allowed. | Nobody uses their loop more often than they were allowed when the game began, and nobody is refused a loop that they have left. A single game allows two. | game.stet, turns.stet |
| The tubes allow the way back that's found, and no quicker one. | The way that's found begins with the chosen tube, follows the tubes to your desk, and leaves you a parcel once each rival on it has kept one. No other such way is quicker, or as quick and past fewer rivals. The rivals may never choose it. | game.stet, network.stet |
| "Won't come back" means that it can't. | No way is found just when every way back would empty the canister first, even one that uses a rival's loop or passes a rival twice. | game.stet, network.stet |
| A crossed-out box can never be filled. | A row's figure is never less than the number that are really in the canisters. However anyone plays, that figure plus the number that you've kept never grows. | supply.stet |
| A row's figure never rises. | However anyone plays, it never rises. It's only tested that it falls as far as "How to play" says, and that it's the true count when you know what every canister holds. | supply.stet |
| The shelf's figures tell no secrets. | A figure depends only on your notebook, how full each canister is, and whether that kind's seal counts as gone. That a seal counts as gone whichever rival won it, and for no other reason, is only tested. | supply.stet |
| The first clerk with three of a kind wins its seal. | A seal is won on the first turn after which anyone has three, by that clerk alone, and is worth 5. | standings.stet |
| Equal scores share a place. | Each clerk is listed once, best first, and their place is one more than the number who scored higher. | standings.stet |
| The week's table ranks by merits, and then by points. | Each clerk is listed once, in order of place, with each day's points and their sum. Their merits add up 5, 3, 2, 1 or 0 for each day's place, shared or not. Their place is one more than the number who are ahead of them. The order of clerks who share a place is only tested. | merits.stet |
| The table counts each finished day once, and nothing else. | It has the scores of each earlier day, and today's just when today has ended. You can go on just when a day before Friday has ended, which leaves the finished days as they were. | week.stet |
| The first have one loop, and the last three. | A day is dealt in its own office, with the loops that the days before it give. A clerk has one if they lead someone and trail nobody, three if it's the other way round, and otherwise two. Nobody has more than a clerk who's behind them. Each day is an ordinary game, so every rule above holds in it. | merits.stet, week.stet |
| A saved game has your moves. | A save has just the moves that you made. Restoring any save makes its moves in order, up to the first illegal one, and makes no other for you. It can't panic, and stops at your turn or at the end. That the deal and the rivals' moves come back the same is only tested. | saved.stet |
| A saved week has your moves on each day. | A save has just the moves that you made on each day. Restoring any save gives each earlier day just its saved moves, and treats the latest as a saved game, with that day's loops. Later days are dropped only after one with an illegal or a missing move, or after Friday. It can't panic. | saved.stet |

It's also proved, in app.stet, that the page never saves without first checking whether that would replace an unfinished game or week. The check itself is only tested.

Otherwise the proofs stop at the rules. None covers session.stet, the map or what a view draws, such as the shelf's boxes. They also assume that memory doesn't run out.

Two things are **checked at run time**, with a panic if they fail: that each move in a replay is legal, and that the day you go on from was played with the right loops.

These are **only tested**, on drawn games unless it says otherwise:

- That each canister is dealt ten parcels, and that generating an office ends.
- That the page starts each new game or day in the office, and with the loops, that the rules above give it. That's tried in a few offices and weeks.
- What sets and strays score, that a total adds those to the seals, and that a card changes your score by what it says.
- That the search for a way back ends, and that its ticks match the soonest return that legal moves can make.
- That the clues have every card that went missing between two visits, that they name the right clerks, and that what a notebook is certain of is true.
- The rivals' balance and all four of their habits, on a few dozen fixed games. When they have the choice, Wren follows hers at least nine times in ten, and Otto his at least seven.
- That a replay passes through the same states as its game, and that a save comes back from JSON as the very same game or week, rivals and all.
- That no pipe is drawn over another.
- That the page plays the rules' game, and hides what you haven't seen. At every step of four games and one day of a week, its text, the parcels that it pictures, its tooltips and its labels and descriptions for screen readers are compared with what follows from your notebook and from watching the office. The dialogs, the toasts, the notices and pointing at each part of the page are tried at a turn or two of office 7. Any text, tooltip or label that's added to the page has to be added to secrets.tests too. A secret that's told only by a color, a position or a sound wouldn't be noticed.
- That the page saves each move and shows the same after a reload, on ten games, and that its scores, chart and replay match the record, on four.
- That a whole game can be played by the keys, on four games, and so can the whole of week 5. All of the page's drawn games are from fixed seeds.
- That a reload shows the same office, with each kind of address and save, and with the storage full.
- That an unfinished saved game is replaced only if you agree. The page's buttons, pipes and keys are tried at four stages of one game, and so is "Go to that game". They're tried against a saved week too, from a game and from three stages of another week.
- That "Replace it" takes a press just if it begins once the question is a second and a half old. Presses by finger, mouse, Enter and Space are drawn, of up to 0.8 seconds each, and some are held past the end of the wait.
- That a refused move's notice is in view and covers or moves no parcel or tube. Each of the three is tried in five windows, at every 25 pixels of scrolling.
- That the chart shows the replay's turn and the names, and that the page stays still as the turn changes. That's tried with drawn steps at four widths.
- That a week is unfinished from your first move until Friday ends, that its links and questions are as described, and that going on, reloading, looking at an earlier day or using a second tab changes no finished day on the page. Those tests play weeks 5 and 16 with the owner's figures, and include a tab that was frozen and a storage that's full.
- That the shelf words each figure and crosses out the right boxes, with the owner's figures for four offices and week 20, and that nothing on it is cut off or overlaps at two turns of office 225, at 1366 by 768 and at 340 pixels wide.
- That filled, open and crossed-out boxes look different with forced colors, light and dark. test/forced_colors.py reads them from pictures of three shelves, in three windows.
- That nothing on the Rivals and Canisters pages is cut off or overlaps, at 1366 by 768 and at 340 pixels wide. That's tried at two turns, one of them the wordiest in 300 games. The toolbar, the Week page, a day's ending and the question about a saved week are tried at the same sizes.
- The rest of what the page shows and does, including how it words and lights a way back, and which is lit after drawn steps of the pointer and the focus. Those tests play offices 1 and 7, and a few others for the ways back, and compare them with figures worked out by hand or given by the owner, so retuning the rivals means working those out again.

Nothing checks how the bell sounds, and the page hasn't been tried with a real screen reader.

## The code

In site/src, rules/ is the game, with its longest proof in rules/proofs, map/ lays out the pipes, session.stet holds the game or week in progress and views/ draws it.

The page uses Stet's look, icons, data table, dialogs, tabs, toasts, floating panel, tooltips and shortcuts. It leaves out extra/zoomable, since the map always fits its frame, and a double click to zoom would also send a canister down the pipe under it. The shelf is a plain list, since each row is a picture of a set and not cells of data. A refused move's notice isn't a toast, since a toast can't keep clear of the tray as the page scrolls, or be taken back when you pick a parcel.
