# Reviews

## 2027-01-09, at a2a16c8

One bug, in how clocks are shown. No wrong mark, order or number was found, and no panic or lost record.

### What was tried

All of it was on the released page, in Chromium.

- About 650 random typed histories of up to 16 events, with their quizzes and links, and about 130 drills of both kinds at all sizes. That's some 6,000 answers. Arrows, both kinds of clock, marks and scores agreed with a separate model, and each link gave back its picture. The slowest **Stretch it** or **Quiz me** took 0.4 seconds.
- The notes of the Lamport ticket's cases 2 to 4, and the labels at widths from 360 to 1280 pixels.
- Odd text in **Edit history**, percent-encoded and damaged links, Back, a link pasted during a quiz, double clicks, answer keys behind a dialog, a reload and a damaged record.
- 6,700 random presses, keys, drags and pasted links, with animation on.

### Bug

**1. In a window of 641 to about 700 pixels, one vector clock covers the last counter of another.**

- **Input.** At 667 pixels, which is a small phone on its side, draw `A: 4, B: 4, C: 4, D: 4, D4 -> C1, C4 -> B1, B4 -> A1` in Explore, on Vector. Drag nothing. For one such picture, open `#explore/A:4,B:4,C:4,D:4,B4-A1,C4-B1,D4-C1/802,868,934,1000,574,640,706,772,346,412,478,544,118,184,250,316/fdd7b4bc`.
- **Right answer.** Each label shows all four counters: D1 is 0 0 0 1, D2 is 0 0 0 2 and A1 is 1 4 4 4. README.md accepts this history and this width, and the owner has only allowed a label to lie over an arrow's shaft.
- **What it did.** The next event's label hides D's counter on 9 of the 16 events. D1 and D2 both read 0 0 0, and A1 reads 1 4 4, with no notice. More than half of a counter was covered in 20 of 20 drawings at 641 pixels, and 19 of 20 at 667. None was covered at 640 or at 740. The note on a picked event gives its whole clock. Generated histories at Large stayed readable.

### For the owner to decide

1. **Should a route against two arrows count as following arrows backward?** Take a quiz on `A: 2, B: 2, C: 1, A2 -> B2, B1 -> C1`, and say that C1 is before A2. A student who ignores arrowheads gets there by C1, B1, B2, A2. The page says "A slip, but not a habit", or blames position alone if C1 is on the left. The claims leave this route out, though README.md's table of habits seems to take it in.
2. **Should a link warn of an arrow that's been dragged under an event?** `#explore/A:1,B:1,C:1,A1-C1/200,500,800/11234a43` opens with the arrow running through B1, and no notice. It's exactly the picture that was shared, but someone who didn't see the drag can read it as a chain through B1.
3. **Is Edit history's box wide enough?** At 1024 pixels the textbook history still wraps in the middle of `B4 -> C3`'s arrow, which is the ticket's blemish. It takes two lines, and the ticket's case only asks about 1280.

## 2027-01-09, at 9ef2354

One bug, in how diagrams are drawn in high contrast. No wrong mark or explanation was found, and no panic or lost record. The code hasn't changed since the review above, so its bug is still open.

### What was tried

This review looked where the last one didn't. All of it was on the released page, in Chromium, whose emulation stood in for touch and high contrast.

- 480 drills of both kinds, at Small and Large, sat by students with one habit each and by one who guesses. In 4,800 answers, the marks, the spelled-out chains and backward routes, and the reasons given for mistakes agreed with a separate model. The report named the student's own habit in 358 of 360 drills. The other two were a student who ignores arrowheads, as in the first question above.
- 2,700 of the report's small diagrams, at all sizes and at six widths from 360 to 1280 pixels. No arrow ran under an event, and circles overlapped by 2 pixels at most.
- Two tabs that answer, change the size and forget habits in turn. Storage that's blocked or full, which gets a notice while the drill goes on learning.
- Taps on each event of a chain of 16 at 360 pixels, a drag with two fingers, and filling in a clock by touch.
- Answer keys with modifiers or with nothing in focus, odd text in a clock's fields, and a link with `index.html` and a query before its `#`.
- High contrast, light and dark, and printing.

### Bug

**1. In high contrast, a diagram has no process lines, and no event is marked as asked, picked or counted.**

- **Input.** Turn on forced colors, as a Windows contrast theme does. In Chromium's DevTools that's Rendering, `forced-colors: active`. Open the page. Then draw `A: 2, B: 2, A1 -> B1` in Explore and pick A2 and B2, or press A2 in **Fill in clocks**.
- **Right answer.** Each process has its line. SPEC.md's chains are made of local steps and messages, the lines are all that shows the local steps, and **How it works** says "Each line is a process". Asked, picked and counted events stand out from the rest, as they do in ordinary colors.
- **What it did.** In both light and dark, it drew only circles and message arrows, so events on one process look unconnected. A question's two events look like all the others. Picking A2 and B2, or counting up to A2, changed no pixel of the diagram. The words, the marks and a lit chain were still right.
- **Also on paper.** Printing Explore with Chromium's default settings loses the process lines too.

### For the owner to decide

1. **Should a tap that slides a little still pick an event?** In Explore on a touch screen, a finger that slides 4 to 10 pixels nudges the event and doesn't pick it. The same touch presses the **Lamport** button. It's plainly meant to tell a drag from a press, but it allows a finger no more than a mouse. It wasn't tried on a real phone.
2. **Should the note point to gold when no event is gold?** After a concurrent pair it says, for example, "Gold marks what leads to A1", even if nothing leads there and only empty paper is shaded. A student who reads by position got that on 58 of 600 questions in **Relate events**.
