# Before, After or Concurrent

A drill on message diagrams for a distributed systems course. It catches you trusting the picture's timing over causality, and redraws the same history to test you. It runs in the browser, with no server. It's written in Stet, whose pages are experimental, and has only been tried in Chromium.

    stet run --watch    # serves it at http://127.0.0.1:8080
    stet prove          # proves the claims
    stet test           # runs the tests, some of them in Chromium
    stet release        # writes the site to site/dist

## How to use it

- **Relate events.** Say whether one event is before, after or concurrent with another, by the buttons or the keys 1, 2 and 3.
- **Fill in clocks.** Type an event's vector clock, or press the last event that it counts on each process. Every event ticks its own counter, starting from 1.
- **Explore.** Pick an event to see its past and its future, or two to relate them.

After an answer, and in Explore, drag an event or press **Stretch it**. The picture changes and the answer doesn't. The arrow keys move an event too.

A drill has ten questions. Questions 4, 7 and 10 are earlier ones redrawn, which you're only told once you've answered. The report at the end shows each beside its original.

## The habits that it spots

| Habit | A wrong answer fits it when | A diagram tempts it by |
|-|-|-|
| Reading by position | it's the order, or the count, that left and right suggest | drawing two concurrent events far apart |
| Following arrows backward | there's a route that goes against an arrow | standing that arrow nearly upright, with the two events level so that position can't be the cause |
| Missing indirect chains | it overlooks a chain of more than one step | squeezing a chain of two or more messages until its ends look nearly simultaneous |

After a wrong answer that fits a habit, the next new diagram is aimed at it, though no trap is set three times running. Otherwise each habit is tried once, and then the weaker ones come up more often. Some diagrams are honest, so always answering "concurrent" doesn't work. An answer that fits two habits counts against neither. A diagnosis is a guess from an answer, so the page says "looks like".

The browser keeps your last eight meetings with each habit, and the size of diagram that you chose. A reload starts a new drill.

## The rules that it keeps

The proofs are about calls that return. They take `History.is_step` as the definition of a step: on to a later event of the same process, or from a send to its receive. They take `History.number` as an event's place on its process.

| Rule | What's proved | Where |
|-|-|-|
| No message arrives before it's sent | In every `Drawing`, each receive is to the right of its send, and each event is to the right of all that precede it. The page draws nothing but `Drawing`s, even in the middle of a drag or an animation. | drawing.stet |
| Stretching never changes an answer | Stretching, dragging and animating keep the history, from which alone relations and clocks are worked out. A redraw asks about the same events of the same history. | drawing.stet, drill.stet |
| Every claim that one event precedes another comes with a chain | A verdict of "before" or "after" holds a real chain between the two events. The verdict is "concurrent" only if there's no chain either way. | chains.stet |
| The clocks agree with the chains | An event's clock counts just that event and those with a chain to it. One clock is below another just when there's a chain. | clocks.stet |
| Marking is fair | A reply is marked right just when it agrees with the chains or the clocks. A right one is blamed on no habit, and only the first reply to a question counts. | marking.stet, habits.stet, drill.stet |

These are only tested:

- **What's on the screen,** including that the chain is highlighted. The page tests read the circles and arrows back off the page, work out the answers with code of their own, and compare those with the page's words, clocks, highlights and shading.
- **That the right habit is found and tempted.** Simulated students, each with one habit, sit both drills. It hasn't been tried on real ones.
- **That a puzzle is always found,** that its arrows keep clear of other events, and that a redraw has concurrent events change sides.
- **That a drag moves an event,** and pushes only those that it's chained to.
- **The score, the record of habits, saving, the keys and the fit on a phone.**

## The code

It's all in site/src. The rules have no vars or views, and read in this order: history, chains, clocks, drawing, habits, levels, stretch, puzzles, marking, record, drill, draft and highlights. The drills' state is in session.stet, and the views start from app.stet.

The page uses Stet's look, tabs, dialogs, shortcuts and icons. It leaves out extra/zoomable, because a diagram always fits its box and dragging there moves an event, and extra/undo, because **Put it back** is the only step to undo. It has no table of data or list to sort.
