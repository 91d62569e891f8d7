# Reviews

## 2027-01-09, at a2a16c8

One bug, in how clocks are shown. No wrong mark, order or number was found, and no panic or lost record.

### What was tried

All of it was on the released page, in Chromium.

- About 650 random typed histories of up to 16 events, with their quizzes and links, and about 130 drills of both kinds at all sizes. That's some 6,000 answers. Arrows, both kinds of clock, marks and scores agreed with a separate model, and each link gave back its picture. The slowest **Stretch it** or **Quiz me** took 0.4 seconds.
- The notes of the Lamport ticket's cases 2 to 4, and the labels at widths from 360 to 1280 pixels.
- Odd text in **Edit history**, percent-encoded and damaged links, Back, a link pasted during a quiz, double clicks, answer keys behind a dialog, a reload and a damaged record.
- 6,700 random presses, keys, drags and pasted links, with animation on.

### Bug

**1. In a window of 641 to about 700 pixels, one vector clock covers the last counter of another.**

- **Input.** At 667 pixels, which is a small phone on its side, draw `A: 4, B: 4, C: 4, D: 4, D4 -> C1, C4 -> B1, B4 -> A1` in Explore, on Vector. Drag nothing. For one such picture, open `#explore/A:4,B:4,C:4,D:4,B4-A1,C4-B1,D4-C1/802,868,934,1000,574,640,706,772,346,412,478,544,118,184,250,316/fdd7b4bc`.
- **Right answer.** Each label shows all four counters: D1 is 0 0 0 1, D2 is 0 0 0 2 and A1 is 1 4 4 4. README.md accepts this history and this width, and the owner has only allowed a label to lie over an arrow's shaft.
- **What it did.** The next event's label hides D's counter on 9 of the 16 events. D1 and D2 both read 0 0 0, and A1 reads 1 4 4, with no notice. More than half of a counter was covered in 20 of 20 drawings at 641 pixels, and 19 of 20 at 667. None was covered at 640 or at 740. The note on a picked event gives its whole clock. Generated histories at Large stayed readable.

### For the owner to decide

1. **Should a route against two arrows count as following arrows backward?** Take a quiz on `A: 2, B: 2, C: 1, A2 -> B2, B1 -> C1`, and say that C1 is before A2. A student who ignores arrowheads gets there by C1, B1, B2, A2. The page says "A slip, but not a habit", or blames position alone if C1 is on the left. The claims leave this route out, though README.md's table of habits seems to take it in.
2. **Should a link warn of an arrow that's been dragged under an event?** `#explore/A:1,B:1,C:1,A1-C1/200,500,800/11234a43` opens with the arrow running through B1, and no notice. It's exactly the picture that was shared, but someone who didn't see the drag can read it as a chain through B1.
3. **Is Edit history's box wide enough?** At 1024 pixels the textbook history still wraps in the middle of `B4 -> C3`'s arrow, which is the ticket's blemish. It takes two lines, and the ticket's case only asks about 1280.
