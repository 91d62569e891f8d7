# Before, After or Concurrent

A drill on message diagrams for a distributed systems course. It catches you trusting the picture's timing over causality, and redraws the same history to test you. It runs in the browser, with no server. It's written in Stet, whose pages are experimental, and has only been tried in Chromium.

    stet run --watch       # serves it at http://127.0.0.1:8080
    stet prove             # proves the claims
    stet test              # runs the tests, some of them in Chromium
    stet test --scripts    # also checks the built page's pixels and layout, with Node and Chromium
    stet release           # writes the site to site/dist

## A question for the owner

The ticket for Lamport clocks has the note on two events read their order off their numbers. But a smaller number doesn't mean "happened before": in the textbook history C1 has 1 and B3 has 3, and they're concurrent. SPEC.md allows no such claim without a chain. So for concurrent events with different numbers, the note gives both numbers, and then says that the events are concurrent and that the numbers can't show it. Is that the wording that you want?

## How to use it

- **Relate events.** Say whether one event is before, after or concurrent with another, by the buttons or the keys 1, 2 and 3.
- **Fill in clocks.** Type an event's vector clock, or press the last event that it counts on each process. Every event ticks its own counter, starting from 1.
- **Explore.** Pick an event to see its past and its future, or two to relate them. You can also type in a history of your own, be quizzed on it, and share it. A switch shows Lamport clocks in place of vectors.

After an answer, and in Explore, drag an event or press **Stretch it**. The picture changes and the answer doesn't. The arrow keys move an event too. In a drill or on a generated history, **Stretch it** and **New history** never come to rest with an arrow under an event that it doesn't touch, though dragging is free to put one there. A stretch is milder where it has to be. After a question, its last resort is the picture that's kept for the redraw.

A drill has ten questions. Questions 4, 7 and 10 are earlier ones redrawn, which you're only told once you've answered. The report at the end shows each beside its original.

## Lamport clocks

Explore's **Clocks** switch labels the events with **Vector** or **Lamport** clocks. An event's Lamport number is one more than the larger of two: that of the previous event on its process and, for a receive, that of its send. One that's missing counts as 0. So it's larger than the number of every event that happened before it.

- With one event picked, the note gives its number and those that it's worked out from, or says that the count starts here.
- With two, the note gives both numbers, smaller first. It says that one happened before the other only if a chain leads there. Otherwise it says that they're concurrent, whether or not the numbers are equal.
- Switching moves no event, and keeps what's picked.
- The choice lasts until a reload, which goes back to Vector. It isn't saved or put in a link, and a link that's pasted into an open page leaves it alone. The drills, the quiz and the diagram in **How it works** keep vector clocks.

## Your own diagram

**Edit history,** in Explore, holds the history as text. `A: 4` gives process A four events, and `A1 -> B2` is a message. Items come in any order, parted by commas or line breaks. Case, spaces and empty items are ignored. A history is accepted just when:

- it lists two to four processes, once each, from A with none skipped;
- each has 1 to 8 events, with at most 16 in all;
- each message joins listed events on different processes, and no event is an end of two messages;
- no chain leads from an event back to itself.

A refusal gives the first fault that it finds, quotes the item to blame or lists the loop, and keeps the text and the old diagram. A typed or linked history stays, whatever the size or the tab, until **New history**. A reload loses a typed one. While the box is open, a new size leaves even a generated one alone. With 15 or 16 events, the circles are a little smaller and can come a little closer.

**Quiz me** asks eight questions about Explore's history, and marks them as **Relate events** does.

- Six are different pairs across two processes, in a drawn order, with both concurrent and ordered ones if there are both. A history with fewer than six such pairs is too small.
- Each trap is set once, if the page finds a clear picture that baits it. The other questions are plain, and are called neither traps nor honest. The report names the habits that got no trap.
- Questions 7 and 8 redraw two of the first five, missed ones first.
- **Leave quiz** goes back to Explore's picture as it was, so a new size doesn't replace that during a quiz. A quiz waits while you're on another tab. It changes neither your habits nor a drill, and the bounds on guessing don't apply to it.

**Share** gives a link to exactly this picture and, unless the history is too small, one to a newly drawn quiz. All that they need is after the `#`, and nothing is saved. A link that's cut short, altered or impossible gets a notice, as does anything else after a `#`, and the page opens on **Relate events**. The address keeps a link until you replace its history, leave a quiz or dismiss that notice.

A typed or linked history, or any quiz, may leave no room for a clear picture or a visible stretch. Within a second the page shows its best, and says which it couldn't manage. If it can have only one, it keeps the arrows clear. The search is bounded, so it can miss a picture or a trap that only just fits. A redraw only owns up to looking the same once it's answered.

## The habits that it spots

| Habit | A wrong answer fits it when | A diagram tempts it by |
|-|-|-|
| Reading by position | it's the order, or the count, that left and right suggest | drawing two concurrent events at least a tenth of the width apart, or far apart for a clock |
| Following arrows backward | there's a route that goes against an arrow | standing that arrow nearly upright, with the two events level so that position can't be the cause |
| Missing indirect chains | it overlooks a chain of more than one step | squeezing a chain of two or more messages into less than a third of the width |

After a wrong answer that fits a habit, the drill's next new diagram is aimed at it, unless that would set a trap three times running or question 9 has to be honest. Otherwise each habit is tried once, in a drawn order, and then the weaker ones come up more often. A mistake that fits two habits counts against neither, and each wrong counter of a clock is a mistake of its own. A diagnosis is a guess from an answer, so the page says "looks like".

Some diagrams are honest: the two events look ordered, and they are, or a clock counts just the events to its left. A drill opens on a trap. After any trap, if no slip is waiting to be tempted, one new diagram in three is honest, though a second one waits until every habit has been tried. Every drill has an honest diagram: if none has come before question 9, that one is honest, even after a slip. Always answering "concurrent" doesn't work, because it misses both these and the squeezed chains.

The gap between two events doesn't give the answer away. In **Relate events**, concurrent and ordered pairs both come a little apart and far apart, in new questions and in redraws. A *gap rule* picks one cut-off, says "concurrent" on one side of it and for level events, and gives the picture's order on the other side. Every gap rule has to average under 7 of 10, at each size, on first drills and on later ones.

The browser keeps your last eight meetings with each habit, and the size of diagram that you chose. A new size replaces a generated history in Explore, and any drill that you haven't begun to answer. Other drills take it up at their next new diagram.

## The rules that it keeps

### Settled by the owner

- A reload starts a new drill. The old one's answers, its report and a half-filled clock are lost.
- A new drill goes by the record alone, so it needn't open on the latest slip.
- A clock's label may lie over an arrow's shaft.
- The narrowest screen that the page is made for is 360 pixels.

### Proved

| Rule | What's proved | Where it stops | Files |
|-|-|-|-|
| No message arrives before it's sent | In every `Drawing`, each receive is to the right of its send, and each event is to the right of all that precede it. | A diagram is always given a `Drawing`, even in the middle of a drag or an animation. Turning its places into pixels is only tested. | drawing |
| The arrows are the messages | There's one arrow for each step from one process to another, and no other. A history takes an event just when it can come next, and no message is received twice. | Drawing the arrows is only tested. | history |
| Stretching never changes an answer | Stretching, dragging and animating keep the history, from which alone relations and clocks are worked out. A redraw asks about the same events of the same history. | That the page shows the stretched drawing is only tested. | drawing, stretch, puzzles, drill |
| A drag moves what it should | The event goes as near to the place asked for as any drawing allows. Only its effects go right with it, and only its causes go left. | Reading the pointer and the keys is only tested. | drawing |
| Every claim that one event precedes another comes with a chain | A verdict of "before" or "after" holds a real chain between the two events. The verdict is "concurrent" only if there's no chain either way. | That it's the chain with the fewest messages is only tested. | chains |
| The chain is highlighted | A highlighted pair has all of its verdict's chain lit, and nothing else in that color. So the highlight for a question about ordered events has a real chain between them. Each event of a lit past or future has a whole chain lit, and the shading's edges take in just those events. A highlighted backward route is drawn from end to end. No lit step is false, unless it's marked as a wrong one. | The proof ends at a list of strokes and edges. That each screen asks for the right highlight, draws it, and has words to match is only tested. | highlights, chains |
| The vector clocks agree with the chains | An event's clock counts just that event and those with a chain to it. One clock is below another just when there's a chain. | Writing each clock beside its event is only tested. | clocks |
| Lamport numbers rise along chains | Each event's number follows the rule above, and is larger than that of every event that happened before it. The events that it's said to come from are just the previous one and its send. Of two events, the smaller number is put first, and they're read as ordered if there's a chain and as concurrent if there isn't. | Writing each number beside its event, and the words of the notes, are only tested. | lamport, history |
| Marking is fair | A reply is marked right just when the chains bear it out, and the score counts those replies. Only the first reply to a question counts. A right one is held against no habit, and a wrong one clears none. The report's slips, worst habit and comparison of a redraw follow from the same marks. | Reading a typed number, and passing a button's answer to the drill, are only tested. | marking, round, drill, quiz, draft |
| A habit is blamed only if it fits | A wrong relation gets just the habits that fit it, by the table above. A wrong clock's mistakes get only habits that fit. A reply is a slip for a habit just when some mistake fits that habit and no other. A backward route keeps to the diagram's lines and goes against an arrow. | Where the picture suggests the same answer, a backward route only counts if it's short, and finding the shortest is only tested. So are which event a wrong counter is blamed on, and when a clock is let off position. | habits, marking, round, drill |
| A drill goes on as described | After a reply it asks one more question, up to ten. Questions 4, 7 and 10 redraw three different earlier ones, never the one just before. If no honest diagram has come before question 9, that one is honest, so every drill has one, and its two events are never concurrent. Any other new diagram is aimed at a habit that has just shown itself in that drill. Failing that, while a habit is untried, it's aimed at one that is, or is the drill's first honest one. No drill sets a trap three times running. | Which question is redrawn, which of several habits is picked, how often the weaker ones and honest diagrams come up, and that a first drill that's answered rightly sets all three traps are only tested. | drill |
| What's typed is what's drawn | A list of processes and messages that's accepted keeps the first three rules above, and its history has just those events and arrows, so it has no loop. One that's refused really breaks a rule, and a loop that's listed is really there. The list that's written out for a history has just its events and arrows. | Reading the list from text, spelling it out, which item is blamed and the words of a refusal are only tested. | outline |
| A quiz goes as described | It's refused just when its list of pairs across processes has fewer than six. It asks six different such pairs of the one history, with both concurrent and ordered ones if there are both. A question that's called a trap is baited as a drill's would be, in a clear picture. Questions 7 and 8 redraw two different ones of the first five, missed ones first. The habits that it lists as untempted are just those with no trap. | That a trap is ever found, the drawn order, that each picture is its own, and that the list has no pair twice are only tested. The bait is checked on every call. | quiz_puzzles, quiz |
| A quiz or a link saves nothing | Only a drill's reply, a new size and forgetting write to the browser's storage, and a quiz's reply doesn't touch it. | That a quiz leaves a drill and Explore's picture alone is only tested. | app, quizzing |
| Habits aren't forgotten by accident | **Forget my habits** only clears the record after its dialog is confirmed. | This rests on Stet's experimental model of a page. | app |

The proofs are about calls that return. They take `History.is_step` as the definition of a step: on to a later event of the same process, or from a send to its receive. They take `History.number` as an event's place on its process. Distances such as "level" and "far apart" are the code's own constants, so the proofs don't say that those are well chosen.

### Checked at run time

- **Each puzzle is baited as its trap says.** The habit gives a wrong answer that no other habit would, or else the diagram is honest. Its redraw looks different, and has concurrent events suggest a new order. `new_puzzle` checks this on every call, and draws lots until one passes. It's proved that the check lets no other puzzle through. That one is ever found is only tested.
- **A clock's picture is fair to count,** which is checked and proved in the same way. An honest one has just the event's causes on its left. A trap for position has a process whose last event on the left fits that habit alone. No event is nearly level with the asked one, even in the redraw, unless it's exactly level. That the other two traps catch their habits by a whole counter is only tested.
- **Arrows keep clear of other events, and a stretch can be seen.** Every picture for a drill's question, for **New history** and for **Stretch it** on those is checked as it's made, and it's proved that no other gets through. A stretch changes the distance between some two events by a tenth of the width, and has a checked picture to fall back on. The check goes by rough sizes for a desktop and a phone. That those suit the style sheet, that each button shows a checked picture, and that **New history** ever finds a history, are only tested.
- **A best effort owns up.** The picture for a typed history, a quiz or a stretch of either is put to the same two checks, and it's proved that the shortfall is just what they find. That the page then says so is only tested.
- **A link opens only what was shared.** It's refused unless sharing the picture that was read gives that very link, checksum and all. That's checked on every call, and it's proved that no other gets through. That a whole link is accepted, gives the same picture, and is refused once any run of it is lost are only tested.
- **Callers keep to each `require` and `where`,** such as that an event is in its history. One that didn't would panic.

### Only tested

- **What's on the screen.** The page tests read the circles and arrows back off the page, work out the answers with code of their own, and compare those with the page's words, clocks, highlights, shading and score.
- **That it can be seen.** test/pixels.mjs photographs each screen that has a diagram, on a desktop and a phone, in light and dark. Each arrow needs a shaft, and a head that points at its receive. Each lit chain, past and future needs its color, a backward route needs its dots, and the paper has to be tinted just where it's shaded. It skips a head that another arrow crosses, a line that's all but covered and a sliver of shading.
- **That the drill finds a habit.** Simulated students, each with one habit, sit both drills, and others count clocks by eye. On a first visit, one who always says "concurrent" averages under four of ten, one who always gives the same order fails, and one who distrusts every wide gap misses at least one. It hasn't been tried on real ones.
- **That no gap rule averages 7.** Five cut-offs, each way round, sit 200 first drills and 200 later ones at each size, and others are drawn at random.
- **That arrows keep clear on a real screen.** test/clearance.mjs stretches 200 questions and 1,000 new histories on each of four screens, from 360 to 1280 pixels wide, and measures every picture. It also stretches two typed histories 200 times each, and sits a quiz on them.
- **The Clocks switch:** that it moves no event, keeps what's picked, lasts until a reload, and leaves links, drills and quizzes alone. A chain of 16 numbers is measured at 360 and 641 pixels, where none may cover another.
- **That a history reads back as it was written,** and that at least 290 of 300 random typed ones get a clear picture.
- **That the page answers within a second.** test/patience.mjs times each press and link on seven histories with little room. The slowest took about a third of a second on the machine that it was written on.
- **That a backward trap's arrow is steep,** and that an indirect trap needs two messages.
- **The record of habits, saving, keeping a half-filled clock, the keys and the fit on a phone.**

## The code

The program is in site/src, and so are its tests. The rules have no vars or views, and read in this order: history, outline, notation, chains, clocks, lamport, drawing, habits, levels, stretch, search, puzzles, marking, record, round, drill, quiz_puzzles, quiz, links, draft and highlights. The drills' state is in session.stet, a quiz's is in quizzing.stet, and the views start from app.stet. The lemmas about dragging are in site/src/proofs, and the checks of the built page are in test.

The page uses Stet's look, tabs, dialogs, shortcuts and icons. It leaves out extra/zoomable, because a diagram always fits its box and dragging there moves an event, and extra/undo, because **Put it back** is the only step to undo. It leaves out extra/code_view, because a link and a short list of items need no colors or line numbers, and toasts, because a notice belongs beside the picture that it's about, and has to go when that does. It has no table of data or list to sort.
