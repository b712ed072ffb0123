# Reviews

## 2027-01-07, at 4b72484
I found one minor bug, in reading the journal, and no wrong class, weight, test or recall.

### What I tried
- 8,000 random journals through the built program, against a model that I wrote from NOTES.md and the tickets, with some 23,000 returns in all. `lots`, `saleable`, `retest`, `plantable` and `recall` agreed, and so did the refusals of sales, tests, notices and returns that I sampled. `downgrades` never panicked, and quoted the right text for each line number.
- Odd weights, dates, percentages, names and line endings; weights at 2^63 - 1 g; an empty, doubled, linked, piped or non-UTF-8 journal; odd command lines; and sales, returns and refusals through the library, from a project of its own.
- Journals of 100,000 pieces, ingredients, sales or returns, with late tests and findings. Each report took under a second, with one exception that I don't count as a real journal: if 100,000 bags are split off and then each one fails, oldest first, `lots` takes 37 s. With 10,000 it takes 0.4 s.

### Bug
**1. An odd line break at the end of a line is taken as part of the last name.** Here `<U+2028>` is that one character, just before the LF:

    class Registered rest-years 2 inspections 1 germination 85% test-months 9
    2026-01-05 receive R1 100kg as Registered
    2026-01-10 test R1 95%
    2026-03-10 sell R1 50kg to Hillfarm<U+2028>
    2026-06-01 return R1 20kg from Hillfarm into R1r

- **Right answer:** line 4 is refused, since README.md says "Lines end with LF or CR LF, and any other line break inside one is refused". Reading the buyer as Hillfarm would do no harm either, and that's what happens with a form feed there.
- **What it did:** it took line 4, as a sale to another buyer. `lots` then fails with `line 5: Hillfarm has only 0 g of R1 to return`, though the journal shows that they bought 50 kg. Without line 5 there's no complaint, and a notice to Hillfarm passes over that sale, which stays on the recall list. U+0085 and a vertical tab do the same, and U+2029 gives the same refusal.

### For the owner to decide
I saw each of these. None breaks README.md or NOTES.md, but each could hurt.
1. **Returned seed doesn't always take the class that it was sold as,** which the ticket asks for. Sell R1 as Registered, take it back as R1r, and log `inspect R1 as Certified`: R1r is Certified too. That's the open question in NOTES.md, and it's the safer answer.
2. **Bags stay on sale after their bin fails a test.** R1 tests 95% in January, P is split off on 03-10, and R1 tests 10% on 03-20. `saleable` still lists P at 95%, with no warning. It does so even if the poor test was `made` on the day of the split, and logged later.
3. **Some bad news reaches no buyer.** `recall` says `Nothing needs recalling.` when a lot tests 10% the day after a sale (which you've settled), when returned bags fail an inspection and the buyer still has the rest, and when a blend has been sold and a late result gives an ingredient 0%.
4. **A line that's logged twice counts twice.** Two copies of `2026-06-01 inspect F pass` meet `inspections 2`, so one visit can earn a class that needs two.
5. **The order of two lines can decide a sale.** With tests of 10% and then 90% made on one day, the lot is saleable.
6. **A no-break space is part of a name.** `to Hillfarm` with one after it, as text pasted from a spreadsheet may have, is another buyer who looks the same in `recall`. The effect is that of the bug above. A buyer named `-` also looks just like no buyer.
7. **A lot that's written as `#3` starts a comment.** `blend M from A 10kg B 10kg #3 10kg` is taken as a blend of A and B, so M keeps their class whatever was in bin 3.
8. **`recall` can ask a buyer to withdraw seed that they no longer have,** at its full weight, after all of it has come back.
9. **`plantable` lists seed that tested 0%,** and doesn't show its test.
