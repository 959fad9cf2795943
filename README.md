# Draft by Pneumatic Tube

A card draft in which you choose the tube that carries your leftovers. You and four rivals collect sets of parcels from five canisters, which race through a newly generated office. A game takes a few minutes, and ends with a replay of who took what.

It's a web page of HTML and SVG, written in Stet. Stet's pages are experimental, and this one has only been tried in Chromium.

    stet run --watch    # serves the page, and prints its address (needs Node 22.15 or later)
    stet prove          # proves the claims
    stet test           # runs the tests
    stet release        # writes the site to site/dist, to be served at the top of a site

## How to play

When a canister reaches you, pick a parcel to keep, and then a tube for the rest. Point at a tube, or give it the keyboard's focus, to light its way back. The keys are L, T, B, P, C and G for the parcels, and 1 to 4 for the tubes.

- **Tubes.** Each desk has three one-way tubes to other clerks, of 1 to 5 ticks. It also has a loop of 7 to 9 ticks, which brings a canister back untouched. A clerk may use their loop twice.
- **Ways back.** Every rival who opens a canister keeps a parcel, so a way back counts only if at least one would be left for you. "Back in 7 at best" gives the ticks of the quickest way that counts, beginning with that tube. Late in a game that can be a slower way, past fewer rivals. Of two equally quick ways, it's the one past fewer rivals. The rivals may still send it elsewhere. If no way counts, the tube says "Won't come back" and lights only itself, and you can still use it. While you hold a canister's last parcel, each of your pipes lights only itself.
- **Sets.** A kind's first parcel is worth 1, 2 or 3, and each further one is worth one more, up to 5. Your best three sets score, and any other parcel costs 1. Equal scores share a place.
- **Seals.** The first clerk to hold three of a kind gets 5 more, so a slow tube can cost someone the race.
- **Turns** go to whoever is sent a canister, so some clerks get more than others.
- **Secrets.** Collections are hidden, but everyone signs each canister that they open. Your notebook works out what it can from the missing parcels, and so does each rival's. You're also told when a seal has gone, and can watch the canisters travel. The rivals use neither.

Your game is saved in the browser after each move. The office's number copies a link to the same tubes and deal. There's one saved game, which a linked office replaces once you make a move in it.

## The rules that it keeps

The rules are in site/src/rules, which has no vars or views. These are **proved**, for every deal and any moves:

| Rule | What's proved | Where |
|-|-|-|
| Every card is in one canister or one collection. | Each card is listed in just one place. A move takes one card of the chosen kind from the open canister to its clerk, and moves no other. | game.stet |
| Canisters arrive after exactly their tube's ticks. | A canister is due at the end of the chosen tube after just that many ticks, and nothing changes that on the way. It can only be opened on that tick, and the clock can't pass it. | game.stet |
| Simultaneous arrivals queue in a fixed order. | Canisters are opened in order of their tick, and then from A to E. | game.stet |
| Rivals infer only from canisters that they opened. | A notebook has only its owner's openings. If two games have the same tubes, and a rival has seen and done the same in both, they choose the same move. That they always find a move is only tested. | notebook.stet, office.stet |
| The game ends when the canisters are empty. | It's over just when every card is in a collection. Nobody is sent an empty canister, every legal move is accepted, and an illegal one changes nothing. | game.stet |
| A return that's shown could happen, and no quicker one could. | The way that's found begins with the chosen tube, follows the tubes to your desk, and leaves you a parcel once each rival on it has kept one. No other such way is quicker, or as quick and past fewer rivals. | game.stet, network.stet |
| "Won't come back" means that it can't. | No way is found just when every way back would empty the canister first, even one that uses a rival's loop or passes a rival twice. | game.stet, network.stet |

These are **only tested**:

- That a game takes fifty turns, and that a canister's signatures are right.
- Scores, seals and places, and that a card changes your score by what it says.
- That each desk is fed by three others.
- That the search for a way back ends, that its ticks match the soonest return that legal moves can make, and that the page words and lights the way that was found.
- That a clue names the right clerks, and that what a notebook is certain of is true.
- The rivals' balance, and Pip's and Mabel's habits, on a few dozen games.
- That a replay matches its game, that a saved game comes back, and that no pipe is drawn over another.
- What the page shows and does. The page tests play office 1, and a few others for the ways back, and compare them with figures worked out by hand, so retuning the rivals means working those out again. It also changes how a saved game plays out, since only your own moves are saved.

Nothing checks how the bell sounds, or how often Wren and Otto follow their habits.

## The code

In site/src, rules/ is the game, map/ lays out the pipes, session.stet holds the game in progress and views/ draws it.

The page uses Stet's look, icons, data table, dialogs, tabs, toasts, tooltips and shortcuts. It leaves out extra/zoomable, since the map always fits its frame, and a double click to zoom would also send a canister down the pipe under it. The shelf is a plain list, since each row is a picture of a set and not cells of data.
