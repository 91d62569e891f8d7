# Before, After or Concurrent

A drill on message diagrams for a distributed systems course. It catches you trusting the picture's timing over causality, and redraws the same history to test you. It runs in the browser, with no server. It's written in Stet, whose pages are experimental, and has only been tried in Chromium.

    stet run --watch       # serves it at http://127.0.0.1:8080
    stet prove             # proves the claims
    stet test              # runs the tests, some of them in Chromium
    stet test --scripts    # also checks the built page's pixels and layout, with Node and Chromium
    stet release           # writes the site to site/dist

## How to publish it

Run `stet release`, and copy all that's in site/dist to any host of static files. The same files work at the top of a site or in any folder, with no rebuilding, and ask for nothing outside that folder. Give out the folder's address with its last slash, as in `/course/drill/`, or that of its `index.html`. The page needs a web server, and won't run from a file on disk. Copies on one site share a student's saved habits.

## How to use it

- **Relate events.** Say whether one event is before, after or concurrent with another, by the buttons or the keys 1, 2 and 3.
- **Fill in clocks.** Type an event's vector clock, or press the last event that it counts on each process. Every event ticks its own counter, starting from 1.
- **Explore.** Pick an event to see its past and its future, or two to relate them. You can also type in a history of your own, be quizzed on it, and share it. A switch shows Lamport clocks in place of vectors.

After an answer, and in Explore, drag an event or press **Stretch it**. The picture changes and the answer doesn't. The arrow keys move an event too. In a drill or on a generated history, **Stretch it** and **New history** never come to rest with an arrow under an event that it doesn't touch, though dragging is free to put one there. A stretch is milder where it has to be. After a question, its last resort is the picture that's kept for the redraw.

Gold marks what leads to an event. If nothing does, the note says that instead.

A drill has ten questions. Questions 4, 7 and 10 are earlier ones redrawn, which you're only told once you've answered. The report at the end shows each beside its original.

Where events can be dragged, a finger that stays within 12 pixels of where it landed is a tap, and moves nothing. One that goes further drags, and picks nothing, even if it comes back. A swipe up or down still scrolls the page, and picks nothing once the browser has taken it for that. A mouse drags after 4 pixels.

Each clock's label is whole and clear of the others, at any width and wherever events are dragged. Vector clocks stand upright on a phone, and so do those of four processes in a diagram of up to 700 pixels, which is taller to make room.

In high contrast, a diagram takes the theme's colors. An asked or picked event is solid, a counted one has a thick ring, and a plain one has a thin ring. Lit lines keep their colors. A printout shows the process lines without needing backgrounds.

## Lamport clocks

Explore's **Clocks** switch labels the events with **Vector** or **Lamport** clocks. An event's Lamport number is one more than the larger of two: that of the previous event on its process and, for a receive, that of its send. One that's missing counts as 0. So it's larger than the number of every event that happened before it.

- With one event picked, the note gives its number and those that it's worked out from, or says that the count starts here.
- With two, the note gives both numbers, smaller first. It says that one happened before the other only if a chain leads there. Otherwise it says that they're concurrent, whether or not the numbers are equal.
- Switching moves no event, and keeps what's picked.
- The choice lasts until a reload, which goes back to Vector. It isn't saved or put in a link, and a link that's pasted into an open page leaves it alone. The drills, the quiz and the diagram in **How it works** keep vector clocks.

## Your own diagram

**Edit history,** in Explore, holds the history as text. `A: 4` gives process A four events, and `A1 -> B2` is a message. Items come in any order, parted by commas or line breaks. Case, spaces and empty items are ignored. A history is accepted just when:

- it lists two to four processes, once each, from A with none skipped;
- each has 1 to 8 events, with at most 16 in all;
- each message joins listed events on different processes, and no event is an end of two messages;
- no chain leads from an event back to itself.

A refusal gives the first fault that it finds, quotes the item to blame or lists the loop, and keeps the text and the old diagram. A typed or linked history stays, whatever the size or the tab, until **New history**. A reload loses a typed one. While the box is open, a new size leaves even a generated one alone. With 15 or 16 events, the circles are a little smaller and can come a little closer.

**Quiz me** asks eight questions about Explore's history, and marks them as **Relate events** does.

- Six are different pairs across two processes, in a drawn order, with both concurrent and ordered ones if there are both. A history with fewer than six such pairs is too small.
- Each trap is set once, if the page finds a clear picture that baits it. The other questions are plain, and are called neither traps nor honest. The report names the habits that got no trap.
- Questions 7 and 8 redraw two of the first five, missed ones first.
- **Leave quiz** goes back to Explore's picture as it was, so a new size doesn't replace that during a quiz. A quiz waits while you're on another tab. It changes neither your habits nor a drill, and the bounds on guessing don't apply to it.

**Share** gives a link to exactly this picture and, unless the history is too small, one to a newly drawn quiz. Both begin with the page's own address, query and all. The rest is after the `#`, and nothing is saved. A link that's cut short, altered or impossible gets a notice, as does anything else after a `#`, and the page opens on **Relate events**. The address keeps a link until you replace its history, leave a quiz or dismiss that notice. Then only the `#` and what follows it go.

A typed or linked history, or any quiz, may leave no room for a clear picture or a visible stretch. Within a second the page shows its best, and says which it couldn't manage. If it can have only one, it keeps the arrows clear. The search is bounded, so it can miss a picture or a trap that only just fits. A redraw only owns up to looking the same once it's answered.

## The habits that it spots

| Habit | A wrong answer fits it when | A diagram tempts it by |
|-|-|-|
| Reading by position | it's the order, or the count, that left and right suggest | drawing two concurrent events at least a tenth of the width apart, or far apart for a clock |
| Following arrows backward | it gives an order, and a route that way goes against an arrow. Between concurrent events, the route goes against just one arrow, and forward everywhere else. Between ordered ones, it's their chain read from its end, and they're on different processes. If the picture suggests the same answer, the route has at most four events | standing that arrow nearly upright, with the two events level so that position can't be the cause |
| Missing indirect chains | it overlooks a chain of more than one step | squeezing a chain of two or more messages into less than a third of the width |

After a wrong answer that fits a habit, the drill's next new diagram is aimed at it, unless that would set a trap three times running or question 9 has to be honest. Otherwise each habit is tried once, in a drawn order, and then the weaker ones come up more often. A mistake that fits two habits counts against neither, and each wrong counter of a clock is a mistake of its own. A diagnosis is a guess from an answer, so the page says "looks like".

Some diagrams are honest: the two events look ordered, and they are, or a clock counts just the events to its left. A drill opens on a trap. After any trap, if no slip is waiting to be tempted, one new diagram in three is honest, though a second one waits until every habit has been tried. Every drill has an honest diagram: if none has come before question 9, that one is honest, even after a slip. Always answering "concurrent" doesn't work, because it misses both these and the squeezed chains.

The gap between two events doesn't give the answer away. In **Relate events**, concurrent and ordered pairs both come a little apart and far apart, in new questions and in redraws. A *gap rule* picks one cut-off, says "concurrent" on one side of it and for level events, and gives the picture's order on the other side. Every gap rule has to average under 7 of 10, at each size, on first drills and on later ones.

The browser keeps your last eight meetings with each habit, and the size of diagram that you chose. A new size replaces a generated history in Explore, and any drill that you haven't begun to answer. Other drills take it up at their next new diagram.

## The rules that it keeps

- The page and its links work from any folder, and the page never moves its address out of that folder.
- Every process line and every counter that a diagram shows can be read, at any width from 360 pixels, in ordinary colors or high contrast.
- Links and saved habits from earlier releases still open.

### Settled by the owner

- A reload starts a new drill. The old one's answers, its report and a half-filled clock are lost.
- A new drill goes by the record alone, so it needn't open on the latest slip.
- A clock's label may lie over an arrow's shaft.
- For concurrent events with different Lamport numbers, the note gives both, and says that the numbers can't show that they're concurrent.
- Only the routes in the table of habits count as following arrows backward.
- A link opens exactly the shared picture, with no warning about where it was dragged.
- A long history may wrap anywhere in its box.
- The narrowest screen that the page is made for is 360 pixels.

### Proved

The proofs are about the rules behind the page. **The page itself is only tested:** that it reads the keys, the pointer and typed text rightly, hands them to the right rule, and shows that rule's answer in its circles, arrows, labels and words.

| Rule | What's proved | Where it stops | Files |
|-|-|-|-|
| No message arrives before it's sent | Each receive is placed to the right of its send, and each event to the right of all that precede it, even in the middle of a drag or an animation. | | drawing |
| The arrows are the messages | There's one arrow for each message, and no other. A message is sent before it's received, joins two processes, and isn't received twice. | | history |
| Stretching never changes an answer | Stretching, dragging and animating keep the history, and answers and clocks are worked out from that alone. A redraw asks about the same events of the same history. | | drawing, stretch, puzzles, drill |
| A drag moves what it should | The event goes as near to the place asked for as it can. Only its effects go right with it, and only its causes go left. | | drawing |
| Every claim that one event precedes another comes with a chain | "Before" or "after" comes with a real chain between the two events. They're "concurrent" only if there's no chain either way. | That it's the chain with the fewest messages is only tested. | chains |
| The chain is highlighted | For two ordered events, their whole chain is lit, and nothing else in that color. Each event of a lit past or future has a whole chain lit, and the shading takes in just those events. A backward route is lit from end to end. No lit step is false, unless it's marked as a wrong one. | | highlights, chains |
| The vector clocks agree with the chains | An event's clock counts just that event and those with a chain to it. One clock is below another just when there's a chain. | | clocks |
| Lamport numbers rise along chains | Each event's number follows the rule above, and is larger than that of every event that happened before it. It's said to come from just the previous event and the send. Of two events, the smaller number is put first, and they're called ordered if there's a chain and concurrent if there isn't. | | lamport, history |
| Marking is fair | A reply is marked right just when the chains bear it out, and the score counts those replies. Only the first reply to a question counts. A right one is held against no habit, and a wrong one clears none. The report goes by the same marks. | | marking, round, drill, quiz, draft |
| A habit is blamed only if it fits | A wrong answer is blamed only on habits that fit it, and in **Relate events** on all of those. It counts as a slip for a habit just when some mistake fits that habit and no other. A backward route keeps to the diagram's lines and goes against an arrow. | Finding the shortest route is only tested. So are which event a wrong counter is blamed on, and when it's blamed on position. | habits, marking, round, drill |
| A drill goes on as described | It asks up to ten questions, each after a reply to the last. Questions 4, 7 and 10 redraw three different earlier ones, never the one just before. An honest diagram comes by question 9, and its two events are never concurrent. No trap is set three times running. Within those limits, a new diagram is aimed at a habit that has just shown itself. If none has, untried habits come first, apart from the drill's first honest diagram. | Which question is redrawn, which of several habits is picked, how often the weaker ones and honest diagrams come up, and that a first drill that's answered rightly sets all three traps are only tested. | drill |
| What's typed is what's drawn | Once the text has been read as a list of processes and messages, it's accepted just when it keeps the four rules above. Its history has just those events and arrows. A loop that's listed is really there. The list that's made from a history has just its events and arrows. | Turning text into that list and back, and which item a refusal blames, are only tested. | outline |
| A quiz goes as described | It asks six different pairs across processes, with both concurrent and ordered ones if there are both. A question that's called a trap is baited as a drill's would be, in a picture that passes the check for clear arrows. Questions 7 and 8 ask two different ones of the first five again, missed ones first. The habits that it lists as untempted are just those with no trap. | That a trap is ever found, that each picture is its own, that a redraw looks different, the drawn order, and counting the pairs of a history that's too small are only tested. | quiz_puzzles, quiz |
| A quiz or a link saves nothing | Only three actions save to the browser: answering in a drill, choosing a size and forgetting your habits. Marking a quiz's reply saves nothing. | That opening a link or sitting a quiz never sets off one of those three is only tested. So is that a quiz leaves a drill and Explore's picture alone. | app, quizzing |
| Habits aren't forgotten by accident | **Forget my habits** only clears them after its dialog is confirmed. | That nothing else loses them, such as an answer, a new size or a reload, is only tested. | app |

The last two rules rest on Stet's experimental model of a page. The proofs are about calls that return. They take the code's own definitions of a step (`History.is_step`: on to a later event of the same process, or from a send to its receive), of an event's place on its process (`History.number`), and of distances such as "level" and "far apart".

### Checked at run time

The page checks these each time that it makes a puzzle or a picture, or opens a link. It's proved that nothing gets past its check. That anything ever passes is only tested.

- **Each of a drill's puzzles is baited as its trap says.** The habit gives a wrong answer that no other habit would, or else the diagram is honest. Its redraw looks different, and has concurrent events suggest a new order.
- **A clock's picture is fair to count.** An honest one has just the event's causes on its left. In a trap for position, counting all that's on the left gives a wrong counter that only that habit explains. No event is nearly level with the asked one, even in the redraw, unless it's exactly level. That the other two traps catch their habits by a whole counter is only tested.
- **Arrows keep clear of other events, and a stretch can be seen.** This covers a drill's questions, **New history**, and **Stretch it** on those. A stretch changes the distance between some two events by a tenth of the width. The check for "clear" goes by rough sizes for a desktop and a phone. That it measures rightly, here and in a quiz, and that those sizes suit the screen, are only tested.
- **A best effort owns up.** The page's picture for a typed history, a quiz or a stretch of either gets the same two checks, but is shown even if it fails one. It's proved that the faults that are reported are just those that the checks find. A link's picture is shown as it was shared, with no notice if it was dragged into a mess.
- **A link opens only what was shared.** It's refused unless sharing the picture that was read gives that very link, checksum and all. That a link holds the whole picture, and is refused once any run of it is lost, are only tested.
- **Callers keep to each `require` and `where`,** such as that an event is in its history. One that didn't would panic.

### Only tested

- **What's on the screen.** The page tests read the circles and arrows back off the page, work out the answers with code of their own, and compare those with the page's words, clocks, highlights, shading and score. A note has to speak of gold just when some is shown.
- **That it can be seen.** test/pixels.mjs photographs each screen that has a diagram, on a desktop and a phone, in light and dark, in ordinary colors and high contrast, and as it's printed. Each process needs its line, and each name and counter has to stand out. So do asked and counted events in high contrast. Each arrow needs a shaft, and a head that points at its receive. Each lit chain, past and future needs its color, a backward route needs its dots, and the paper has to be tinted just where it's shaded. It skips a head that another arrow crosses, a line that's all but covered and a sliver of shading. High contrast is Chromium's emulation, and a printout is the page's print styles with the backgrounds taken away.
- **That it works in any folder.** test/folder.mjs opens, shares and drops links at a dozen addresses. Every script fails if the page asks for anything outside its folder, or changes its address before the `#`.
- **That the drill finds a habit.** Simulated students, each with one habit, sit both drills, and others count clocks by eye. On a first visit, one who always says "concurrent" averages under four of ten, one who always gives the same order fails, and one who distrusts every wide gap misses at least one. It hasn't been tried on real ones.
- **That no gap rule averages 7.** Five cut-offs, each way round, sit 200 first drills and 200 later ones at each size, and others are drawn at random.
- **That arrows keep clear on a real screen.** test/clearance.mjs stretches 200 questions and 1,000 new histories on each of four screens, from 360 to 1280 pixels wide, and measures every picture. It also stretches two typed histories 200 times each, and sits a quiz on them.
- **That labels keep clear.** test/labels.mjs pushes histories of two, three and four processes against each edge, where their events are as close as they can come. It measures both kinds of label at every width from 360 pixels up, in the fonts that Chromium finds. None may touch another, leave the paper or shrink.
- **Taps and drags,** on some 40 paths of an emulated finger. They haven't been tried on a real phone.
- **The Clocks switch:** that it moves no event, keeps what's picked, lasts until a reload, and leaves links, drills and quizzes alone. A chain of 16 numbers is measured at 360 and 641 pixels, where none may cover another.
- **That a history reads back as it was written,** and that at least 290 of 300 random typed ones get a clear picture.
- **That the page answers within a second.** test/patience.mjs times each press and link on seven histories with little room. The slowest took about a third of a second on the machine that it was written on.
- **That a backward trap's arrow is steep,** and that an indirect trap needs two messages.
- **The record of habits, saving, keeping a half-filled clock, the keys and the fit on a phone.**

## The code

The program is in site/src, and so are its tests. The rules have no vars or views, and read in this order: history, outline, notation, chains, clocks, lamport, drawing, habits, levels, stretch, search, puzzles, marking, record, round, drill, quiz_puzzles, quiz, links, draft and highlights. The drills' state is in session.stet, a quiz's is in quizzing.stet, and the views start from app.stet. The lemmas about dragging are in site/src/proofs, and the checks of the built page are in test.

The page uses Stet's look, tabs, dialogs, shortcuts and icons. It leaves out extra/zoomable, because a diagram always fits its box and dragging there moves an event, and extra/undo, because **Put it back** is the only step to undo. It leaves out extra/code_view, because a link and a short list of items need no colors or line numbers, and toasts, because a notice belongs beside the picture that it's about, and has to go when that does. It has no table of data or list to sort.
