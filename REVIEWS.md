# Reviews

## 2027-01-07, at 4b72484
I found one minor bug, in reading the journal, and no wrong class, weight, test or recall.

### What I tried
- 8,000 random journals through the built program, against a model that I wrote from NOTES.md and the tickets, with some 23,000 returns in all. `lots`, `saleable`, `retest`, `plantable` and `recall` agreed, and so did the refusals of sales, tests, notices and returns that I sampled. `downgrades` never panicked, and quoted the right text for each line number.
- Odd weights, dates, percentages, names and line endings; weights at 2^63 - 1 g; an empty, doubled, linked, piped or non-UTF-8 journal; odd command lines; and sales, returns and refusals through the library, from a project of its own.
- Journals of 100,000 pieces, ingredients, sales or returns, with late tests and findings. Each report took under a second, with one exception that I don't count as a real journal: if 100,000 bags are split off and then each one fails, oldest first, `lots` takes 37 s. With 10,000 it takes 0.4 s.

### Bug
**1. An odd line break at the end of a line is taken as part of the last name.** Here `<U+2028>` is that one character, just before the LF:

    class Registered rest-years 2 inspections 1 germination 85% test-months 9
    2026-01-05 receive R1 100kg as Registered
    2026-01-10 test R1 95%
    2026-03-10 sell R1 50kg to Hillfarm<U+2028>
    2026-06-01 return R1 20kg from Hillfarm into R1r

- **Right answer:** line 4 is refused, since README.md says "Lines end with LF or CR LF, and any other line break inside one is refused". Reading the buyer as Hillfarm would do no harm either, and that's what happens with a form feed there.
- **What it did:** it took line 4, as a sale to another buyer. `lots` then fails with `line 5: Hillfarm has only 0 g of R1 to return`, though the journal shows that they bought 50 kg. Without line 5 there's no complaint, and a notice to Hillfarm passes over that sale, which stays on the recall list. U+0085 and a vertical tab do the same, and U+2029 gives the same refusal.

### For the owner to decide
I saw each of these. None breaks README.md or NOTES.md, but each could hurt.
1. **Returned seed doesn't always take the class that it was sold as,** which the ticket asks for. Sell R1 as Registered, take it back as R1r, and log `inspect R1 as Certified`: R1r is Certified too. That's the open question in NOTES.md, and it's the safer answer.
2. **Bags stay on sale after their bin fails a test.** R1 tests 95% in January, P is split off on 03-10, and R1 tests 10% on 03-20. `saleable` still lists P at 95%, with no warning. It does so even if the poor test was `made` on the day of the split, and logged later.
3. **Some bad news reaches no buyer.** `recall` says `Nothing needs recalling.` when a lot tests 10% the day after a sale (which you've settled), when returned bags fail an inspection and the buyer still has the rest, and when a blend has been sold and a late result gives an ingredient 0%.
4. **A line that's logged twice counts twice.** Two copies of `2026-06-01 inspect F pass` meet `inspections 2`, so one visit can earn a class that needs two.
5. **The order of two lines can decide a sale.** With tests of 10% and then 90% made on one day, the lot is saleable.
6. **A no-break space is part of a name.** `to Hillfarm` with one after it, as text pasted from a spreadsheet may have, is another buyer who looks the same in `recall`. The effect is that of the bug above. A buyer named `-` also looks just like no buyer.
7. **A lot that's written as `#3` starts a comment.** `blend M from A 10kg B 10kg #3 10kg` is taken as a blend of A and B, so M keeps their class whatever was in bin 3.
8. **`recall` can ask a buyer to withdraw seed that they no longer have,** at its full weight, after all of it has come back.
9. **`plantable` lists seed that tested 0%,** and doesn't show its test.

## 2027-01-07, a second review, at cdbd9b4
I looked where the review above didn't, and mostly at what `downgrades` says. I found one minor bug there, and no wrong class. The bug above is still open, since no code has changed.

### What I tried
- `downgrades` on 10,000 random journals, with ladders of 2 to 6 classes, against a model that I wrote from NOTES.md. Of some 141,000 downgrades, I compared the lot, both classes, the reason, the line and the order. They agreed, but for 13 journals that show the bug below.
- A journal cut short at each of its 1,573 bytes, which never panicked. All six reports with `--on` at each of its dates, which matched those of the journal cut off there. Names that look alike, an escape code in a comment, and a UTF-16 file.
- Through the library: empty names, the years 1 and 9999, the longest rest and test life, changing a copy of a book, and 100,000 refusals.
- 3,000 crops in one field, a chain of 50,000 blends, 100,000 findings on one lot, 200 late tests over 100,000 sold bags, and 1,000 notices over 100,000 sales. Each report took about 2 s or less. One season of 50,000 plots that are all harvested uninspected takes 9 s, and one of 5,000 takes 0.1 s.

### Bug
**1. After a late finding on an earlier crop in the field, an inherited downgrade can name the wrong event.**

    class Foundation rest-years 3 inspections 1 germination 80% test-months 12
    class Certified rest-years 1 inspections 1 germination 85% test-months 9
    2025-03-01 field North clear-since 2019-09-01
    2025-03-01 receive F 100kg as Foundation
    2025-04-10 plant X in North from F 10kg
    2025-07-10 inspect X pass
    2025-08-20 harvest X 300kg
    2026-04-10 plant C in North from F 10kg
    2026-07-10 inspect C fail
    2026-08-20 harvest C 300kg
    2026-09-01 split C into Bag 25kg
    2026-11-01 inspect X fail

- **Right answer:** `downgrades --on 2026-12-01` says that Bag `comes from C, which was lowered by an inspection`, and quotes line 9, as it does with `--on 2026-10-31`. NOTES.md says that an inherited downgrade names the event "that set the class" of the lot that lost it. C has been uncertified since line 9, and line 12 changed the class of neither C nor Bag.
- **What it did:** Bag's only entry no longer mentions the failed inspection:

      Bag  Certified to uncertified: it comes from C, which was planted too soon after X, which is uncertified
             line 7: 2025-08-20 harvest X 300kg

- The classes are right, C still lists both reasons, and the field alone would now be reason enough. But someone who reads Bag's entry would think that overturning the finding on X would clear Bag, and it wouldn't.
- It also happens when C lost its class by too few inspections. And it can name the wrong ancestor: if C's field first cost it one step, then its seed F failed, and then X failed, Bag's entry moves from F's inspection to C's field.

### For the owner to decide
I saw each of these, and none is in the list above. None breaks README.md or NOTES.md.
1. **Abandoning a crop that nobody inspected spares its field the rest.** Plant Foundation seed in two fields and inspect neither. Harvest one crop and abandon the other. Next spring, `plantable --field` gives Registered for the abandoned field, and nothing certified for the harvested one.
2. **A field stays clean when its whole crop fails under another name.** Split all of the harvest X into Xa, and log `inspect Xa fail`. The field may grow Registered next spring, which `inspect X fail` would have stopped.
3. **An inspection on the day of the harvest counts only if its line comes first.** With `harvest X` and then `inspect X pass` on one day, X is uncertified.
4. **A class that's lost by blending can have no entry in `downgrades`.** Blend 100 kg of Foundation A with 1 kg of Certified B into M, and split Bag from it. Bag is Certified and isn't listed. After a later `inspect A as Certified`, M isn't listed either, though B lowered it a month before.
5. **A last line that's cut short can be taken as another event.** `test R 95% made 2025-09-15`, cut after `95%`, is a test made on its line's day, so seed whose test has expired is listed for sale. A cut can also shorten a buyer's name or drop a blend's last ingredient. Nothing warns of a last line with no line ending.
6. **Two spellings of one accented name are two buyers.** `Müller` with `ü` as one character, as `u` with a combining mark, or followed by U+200E, makes three buyers who look the same in `recall`. A notice to one passes over the others.

## Since those reviews
Both bugs are fixed, as are points 4, 7 and 9 of the first review, and the unseen characters in point 6 of each. The owner has decided that the other points stand as built.
