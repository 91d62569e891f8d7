# Before, After or Concurrent

This page is a drill on message diagrams, for a distributed systems course. In a diagram, each line is a process, each circle is an event and each arrow is a message. One event is before another only if a *chain* leads to it, rightward along processes and forward along arrows. Two events with no chain either way are *concurrent*, wherever they're drawn. The events and messages make up a *history*, and stretching its picture never changes an answer.

Students tend to trust the picture instead, so a drill asks three sorts of question:

- A *trap* is stretched to tempt one bad habit, such as taking the event on the left to be the earlier one.
- An *honest* diagram tells the truth, so that distrusting every picture is no way to pass.
- A *redraw* asks an earlier question again in a different picture, to see whether the answer moves with it.

The page runs in the browser, with no server of its own. It's written in Stet, whose pages are experimental, and has only been tried in Chromium.

## Run it and sit a drill

Run `stet run --watch`, and open http://127.0.0.1:8080.

The page opens on **Relate events**, a drill of ten questions. Say whether one event is before, after or concurrent with another, by the buttons or the keys 1, 2 and 3. The page marks your answer and shows why. Drag an event or press **Stretch it** to see the picture change while the answer stays, and then press **Next**. After the last question, a report gives your score and the habit to watch for.

**Fill in clocks** is the same drill on vector clocks. An event's clock counts, for each process, the events that have a chain to it, and the event itself. Type the counters, or press the last event that the clock counts on each process, and then press **Check**.

**Explore** asks no questions. Pick an event to see its past and its future, or two to relate them. For example:

1. Press **Explore** and then **Edit history**. Replace the text with `A: 2, B: 2, A1 -> B1`, and press **Draw it**.
2. Pick A1 and then B2. The page says "A1 happened before B2, by this chain:", and lights up A1, B1 and B2.
3. Pick A2 and then B2. The page says "A2 and B2 are concurrent. No chain leads from either to the other." Their clocks are [2, 0] and [1, 2].

## Publish it

Run `stet release`, and copy all that's in site/dist to any host of static files. The page needs that host, and won't run from a file on disk. The same files and their links work at the top of a site or in any folder, and the page never asks for a file or moves its address outside that folder. Give out the folder's address with its last slash, as in `/course/drill/`, or that of its `index.html`. Copies on one site share a student's saved habits. Links and saved habits from earlier releases still open.

## The rules

### Habits

| Habit | A wrong answer fits it when | Its trap |
|-|-|-|
| Reading by position | It's the order, or the count, that left and right suggest. | Two concurrent events are drawn at least a tenth of the width apart, or far apart for a clock. |
| Following arrows backward | It gives an order, and a route that way goes against an arrow. Only two kinds of route count. Between concurrent events, it goes against just one arrow and forward everywhere else. Between ordered events on different processes, it's their chain read from its end. If the picture suggests the same answer, the route has at most four events. | That arrow stands nearly upright, and the two events are level, so that position can't be the cause. |
| Missing indirect chains | It overlooks a chain of more than one step. | A chain of two or more messages is squeezed into less than a third of the width. |

A mistake that fits two habits counts against neither, and each wrong counter of a clock is a mistake of its own. A diagnosis is a guess, so the page says "looks like". The browser keeps your last eight meetings with each habit, and the size of diagram that you chose.

### Drills

- Questions 4, 7 and 10 are redraws, which you're only told once you've answered. The report shows each beside its original.
- A drill opens on a trap. Each habit is tried once, in a random order, and then the weaker ones come up more often. A new drill goes by the saved habits alone, so it needn't open on your latest slip.
- After a wrong answer that fits a habit, the next new diagram is aimed at that habit, but no trap is set three times running.
- In an honest diagram, the two events look ordered and are, or a clock counts just the events to its left. After a trap, if no slip is waiting to be tempted, one new diagram in three is honest, though a second one waits until every habit has been tried. If none has come before question 9, that one is honest, even after a slip.
- Guessing doesn't pay. Always answering "concurrent" misses the honest diagrams and the squeezed chains. In **Relate events**, concurrent and ordered pairs both come near and far apart, in new questions and in redraws. A *gap rule* picks a cut-off, says "concurrent" on one side of it and for level events, and gives the picture's order on the other. Every gap rule averages under 7 of 10, at each size, on first drills and on later ones.
- A new size replaces any drill that you haven't begun to answer. Other drills take it up at their next new diagram.
- A reload starts a new drill, and loses the old one's answers, its report and a half-filled clock.

### Explore

In **Edit history**, `A: 4` gives process A four events, and `A1 -> B2` is a message. Items come in any order, parted by commas or line breaks, and may wrap anywhere in the box. Case, spaces and empty items are ignored. A history is accepted just when it keeps these four rules:

- It lists two to four processes, once each, from A with none skipped.
- Each process has 1 to 8 events, with at most 16 in all.
- Each message joins listed events on different processes, and no event is an end of two messages.
- No chain leads from an event back to itself.

A refusal gives the first fault that it finds, quotes the item to blame or lists the loop, and keeps the text and the old diagram. A typed or linked history stays, whatever the size or the tab, until **New history**, though a reload loses a typed one. A new size replaces a generated history, unless the box is open or a quiz is under way.

The **Clocks** switch labels the events with **Vector** or **Lamport** clocks. It moves no event, keeps what's picked, and affects only Explore's own diagram and notes. The choice is neither saved nor shared, and it lasts until a reload goes back to Vector, even if a link is pasted in.

An event's Lamport number is one more than the larger of the previous event's on its process and, for a receive, its send's. One that's missing counts as 0. The note on one event says what its number is worked out from, or that the count starts here. The note on two gives both numbers, smaller first, and says that one happened before the other only if a chain leads there. Otherwise it says that they're concurrent and, if the numbers differ, that the numbers can't show it.

### Quizzes and links

**Quiz me** asks eight questions about Explore's history, and marks them as **Relate events** does.

- Six are different pairs across two processes, in a random order, with both concurrent and ordered ones if there are both. A history with fewer than six such pairs is too small.
- Each trap is set once, if the page finds a clear picture for it, and the report names the habits that got none. The rest of the six are *plain*: their pictures promise nothing, and they're called neither traps nor honest.
- Questions 7 and 8 redraw two of the first five, missed ones first.
- A quiz waits while you're on another tab, and **Leave quiz** goes back to Explore's picture as it was. A quiz changes neither your habits nor a drill, and the bounds on guessing don't apply to it.

**Share** gives a link to exactly this picture, with no warning about where it was dragged. Unless the history is too small, it also gives a link to a newly drawn quiz. Both begin with the page's own address, query and all, and hold the rest after the `#`, so nothing is saved. A link that's cut short, altered or impossible gets a notice, as does anything else after a `#`, and the page opens on **Relate events**. The address keeps a link until you replace its history, leave a quiz or dismiss that notice. Then only the `#` and what follows it go.

### Pictures

- A picture is *clear* if no arrow passes under an event that it doesn't touch. In a drill or on a generated history, **Stretch it** and **New history** always come to rest on a clear one, though dragging is free to spoil it. A stretch is milder where it has to be, and after a question its last resort is the picture that's kept for the redraw.
- A typed or linked history, or any quiz, may leave no room for a clear picture or a visible stretch. Within a second the page shows its best, and says which it couldn't manage. If it can have only one, it keeps the arrows clear. The search is bounded, so it can miss a picture or a trap that only just fits. A redraw only owns up to looking the same once it's answered.
- Gold marks what leads to an event. If nothing does, the note says that instead.
- The page is made for screens from 360 pixels wide. At any such width, and wherever events are dragged, every process line can be seen, and each clock's label is readable, whole and clear of the others. A label may lie over an arrow's shaft. Vector clocks stand upright on a phone. So do those of four processes in a diagram of up to 700 pixels, which is taller to make room. With 15 or 16 events, the circles are a little smaller and can come a little closer.
- All of that holds in high contrast too, where a diagram takes the theme's colors and lit lines keep their own. An asked or picked event is solid, a counted one has a thick ring, and any other has a thin ring. A printout shows the process lines without needing backgrounds.
- Events can be dragged, or moved by the arrow keys, in Explore and once a question is answered. A mouse drags after 4 pixels. A finger that stays within 12 pixels of where it landed is a tap, and moves nothing. One that goes further drags, and picks nothing even if it comes back. A swipe up or down scrolls the page and picks nothing, even if it starts on an event, or a phone takes a short slide for one. Before its answer, a clock's events follow the browser's rule for buttons.

## What is proved and what is only tested

`stet prove` proves the claims, and `stet test` runs the tests, some of them in Chromium. `stet test --scripts` also checks the built page, with Node and Chromium.

### Proved

The proofs are about the rules behind the page, and about calls that return. They take the code's own definitions of a step (`History.is_step`), of an event's place on its process (`History.number`), and of distances such as "level" and "far apart". Each item ends with the files that hold its claims.

- **No message arrives before it's sent.** Each event is placed to the right of all that precede it, even in the middle of a drag or an animation. There's one arrow for each message and no other, and a message joins two processes and isn't received twice. (drawing, history)
- **Stretching never changes an answer.** Stretching, dragging and animating keep the history, and answers and clocks are worked out from that alone. A redraw asks about the same events of the same history. A dragged event goes as near as it can to the place asked for, and only takes its effects right or its causes left. (drawing, layout, stretch, poses, puzzles, drill)
- **Every order comes with a highlighted chain.** "Before" or "after" comes with a real chain, all of which is lit, and nothing else in that color. "Concurrent" means that there's no chain either way. Each event of a lit past or future has a whole chain lit, and the shading takes in just those events. A backward route is lit from end to end, and no lit step is false unless it's marked as wrong. That the chain has the fewest messages is only tested. (chains, highlights)
- **The clocks agree with the chains.** A vector clock counts just its event and those with a chain to it, and one is below another just when there's a chain. Lamport numbers follow their rule and rise along every chain, and each is said to come from just the previous event and the send. Of two events, the smaller number is put first, and they're called ordered just when there's a chain. (clocks, lamport, history)
- **Marking is fair.** A reply is right just when the chains bear it out, and the score and the report go by those marks. Only the first reply to a question counts. A right one is held against no habit, and a wrong one clears none. (marking, round, drill, quiz, draft)
- **A habit is blamed only if it fits.** In **Relate events**, every habit that fits is blamed. A reply counts as a slip just when some mistake fits that habit and no other. A backward route keeps to the diagram's lines and goes against an arrow. Finding the shortest route is only tested, and so are which event a wrong counter is blamed on, and when it's blamed on position. (habits, marking, round, drill)
- **A drill keeps its order.** It asks up to ten questions, each after a reply to the last. Questions 4, 7 and 10 redraw three different ones, never the one just before. An honest diagram comes by question 9, and its events are never concurrent. No trap is set three times running. Within those limits a fresh slip is tempted next, or else an untried habit, apart from the drill's first honest diagram. It's only tested which question is redrawn, which of several habits is picked, how often weaker habits and honest diagrams come up, and that a first drill that's answered rightly sets all three traps. (drill)
- **What's typed is what's drawn.** A list of processes and messages is accepted just when it keeps the four rules, and its history has just those events and arrows. So does the list that's made from a history. A loop that's listed is really there. Turning text into that list and back, and which item a refusal blames, are only tested. (outline)
- **A quiz keeps its order.** Its six pairs and two redraws are chosen as the rules say. Each of the six is plain, or else a trap that's baited as a drill's would be, in a picture that passes the check for clear arrows. The habits that it lists as untempted are just those with no trap. It's only tested that a trap is ever found, that each picture is its own, that a redraw looks different, that the order is random, and that a small history's pairs are counted rightly. (quiz_puzzles, quiz)
- **A quiz saves nothing.** Starting one, marking its reply and going on to its next question never use the browser's storage. Only three actions save at all: answering in a drill, choosing a size and forgetting your habits. It's only tested that no link or button of a quiz sets off one of those three, and that a quiz leaves a drill and Explore's picture alone. (app, quizzing)
- **Forget my habits waits for its dialog to be confirmed.** That nothing else loses them, such as an answer, a new size or a reload, is only tested. (app)

The last two rest on Stet's experimental model of a page.

### Checked on every call

The page checks these each time that it makes a puzzle or a picture, or opens a link. It's proved that nothing gets past a check. That anything ever passes is only tested.

- **A drill's new question is a real trap, or is honest.** A trap's habit gives a wrong answer that no other habit would. Its redraw looks different, and has concurrent events suggest a new order.
- **A clock's picture is fair to count.** An honest one has just the event's causes on its left. In a trap for position, counting all that's on the left gives a wrong counter that only that habit explains. No event is nearly level with the asked one, even in the redraw, unless it's exactly level. That the other two traps catch their habits by a whole counter is only tested.
- **Generated pictures are clear, and their stretches can be seen.** A stretch changes the distance between some two events by a tenth of the width. The check for "clear" goes by rough sizes for a desktop and a phone, and it's only tested that it measures rightly and that those sizes suit the screen.
- **A best effort owns up.** The page's picture for a typed history, a quiz or a stretch of either gets the same two checks, but is shown even if it fails one. The faults that are reported are just those that the checks find.
- **A link opens only what was shared.** It's refused unless sharing the picture that was read gives that very link, checksum and all. That a link holds the whole picture, and is refused once any run of it is lost, are only tested.

A call that broke a `require` or a `where`, such as that an event is in its history, would panic.

### Only tested

Every other rule is only tested. That includes **the page itself:** that it reads the keys, the pointer and typed text rightly, hands them to the right rule, and shows that rule's answer. The page tests read the circles and arrows back off the page, work out the answers with code of their own, and compare those with its words, clocks, highlights and score. These tests have limits that are worth knowing:

- Simulated students sit the drills, and real ones haven't tried them. Gap rules are tried at five cut-offs each way round, on 200 first and 200 later drills at each size, and at others that are drawn at random.
- At least 290 of 300 random typed histories have to get a clear picture. test/clearance.mjs measures thousands of pictures on four screens, from 360 to 1280 pixels wide.
- test/pixels.mjs and test/contrast.mjs photograph the diagrams, and look for their lines, arrowheads, writing, colors and shading. They skip a head that another arrow crosses, a line that's all but covered and a sliver of shading. High contrast and printing are emulated.
- test/labels.mjs measures labels at their closest at every width, in the fonts that Chromium finds.
- Taps and drags are tried on some 40 paths of an emulated finger, and not on a real phone.
- test/folder.mjs tries a dozen addresses, and every script fails if the page strays from its folder.
- test/patience.mjs times each press and link on seven histories with little room.

## The code

The program and its tests are in site/src, the lemmas about dragging are in site/src/proofs, and the checks of the built page are in test.

The rules have no vars or views, and read best in this order:

| Files | What they hold |
|-|-|
| history, outline, notation | They define a history, and read one from text. |
| chains, clocks, lamport | They work out the answers. |
| drawing, levels, clutter, stretch | They define a picture, make random histories, and check that a picture is clear or looks different. |
| layout, poses, search | They look for good pictures. |
| habits, puzzles, marking, record | They make and mark questions. `Role`, in puzzles, says whether one is a trap, honest, plain or a redraw. |
| round, drill, quiz_puzzles, quiz | They put questions in order. |
| links, draft, highlights, scene | They define a shared link, a half-filled clock, what's lit and what Explore is showing. |

The views start from app.stet. sitting.stet takes a student through a round, and both the drills in session.stet and the quiz in quizzing.stet use it. Only session.stet saves anything. explore.stet has Explore's state, and evidence.stet has the notes on one event or two. diagram.stet draws a diagram, and stretchy.stet lets it be dragged.

The tests share the helpers in four files: samples.tests has histories, simulated.tests sits a drill by the rules alone, student.tests uses the page, and reader.tests reads it. Some code looks repeated on purpose. `differs`, `fits`, `is_baited`, `lamport`, reader.tests and the textbook algorithms in the tests have to stay independent of the code that they check.

The page uses Stet's look, tabs, dialogs, shortcuts and icons. It leaves out extra/zoomable, because a diagram always fits its box and dragging there moves an event, and extra/undo, because **Put it back** is the only step to undo. It leaves out extra/code_view, because a link and a short list of items need no colors or line numbers, and toasts, because a notice belongs beside the picture that it's about, and has to go when that does. It has no table of data or list to sort.
