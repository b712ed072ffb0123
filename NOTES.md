# Notes

## Rules that must always hold
1. No lot ranks above a finding on it, or above what the seed that it came from allows. A received lot holds the class that it came with, a piece that of the lot that it was split from, returned seed that of the lot that it was sold from, and a blend that of its lowest ingredient, unless a finding on that very lot puts it lower.
2. A harvest never outranks its planted seed. It is at least a step lower, unless the seed was already uncertified.
3. A lot never gets a class back, and never loses one without a logged event to show for it.
4. No seed is sold unless it has a class, and the most recently made test that covers it passes and is within its life, counted from the day made. A test never changes a class.
5. Splitting and blending conserve weight to the gram, and nobody takes more from a lot than it holds.
6. An event that is refused changes nothing.
7. A sale is on the recall list exactly when its standing differs from what its buyer was last told.
8. A notice changes no lot's class, weight or test, and nothing changes the class that a sale went out as.
9. No buyer returns more of a lot than they bought of it.
10. The stock equals what was received, harvested or returned, less what was planted, sold or discarded.
11. Returned seed isn't sold until it passes a test made on or after the day that it came back.
12. A crop's inspections count toward its class once for each day.
13. No name in a journal holds a control, format or separator character.
14. An event that lowers neither a lot nor any seed that it came from doesn't change which event its inherited downgrade names.

## Other rules
These are the rules that neither SPEC.md nor README.md gives.

### The record
- One ladder judges the whole record, past sales included.
- Names are case-sensitive, and a lot's name can't be used again. A buyer is never declared.
- Weights are whole grams, and an event moves at least one. A part of a gram is refused, never rounded. A book refuses seed once the grams that it has received, harvested and taken back would pass 2^63 - 1.
- Events on the same day count in the order they were logged. A report for an earlier day leaves out later lines and says so, but a mistake in them is still an error. A test's line goes by its own date for this, and not by the day made.
- In the library, a book answers no question about a day before its last event. Ask the journal for that day's book.
- A line break that has only white space after it, at the very end of a comment, hides nothing and is passed over.

### Crops and fields
- A planting takes seed from one lot and is harvested at most once, and a field holds one crop at a time.
- Seed may be planted with no current test. Uncertified seed and the lowest class may be planted too, but aren't listed for it, since their crop is uncertified.
- Breeder seed that the breeder has renewed is logged as newly received, since a harvest is always a step lower.
- A crop that breaks a field rule, or has too few inspections, isn't refused. It takes the best class whose rest and inspection rules it meets, along with those of every class below.
- Rest runs from the day that the earlier crop left the field to the day of planting. An abandoned crop counts too, with the class that it held while it stood. A class needs no rest after a crop of this variety that held it or a higher one, even if it asks for more rest than the classes above.

### Inspections
- Only an inspection of the standing crop counts toward the number required, and it counts whatever was found.
- Every finding is heeded, even a second one that day or one on stored seed, so the worst stands. A pass, or a higher class, changes no class.
- When a lot is lowered, later crops may fall too, in the fields where it or its descendants grew.

### Germination tests
- A test is refused if it was made after its line's day, or before the seed was harvested, blended or returned. A piece has the same limit as the lot that it was split from, and received seed has none. Any other test is taken, even one that has expired or is older than the test on record.
- A test, good or poor, covers its lot, every piece split from it on a later day than the test was made, and their pieces, whenever it's logged. One made on the day of a split covers the piece only if it's logged before the split. It covers no other lot, so none passes to a parent, a blend or a harvest, or either way between returned seed and the lot that it was sold from.
- Of the tests that cover a lot, the one that was made last counts, and of two made on one day, the one logged later. A sale's test is chosen in the same way from those that were made on or before the sale's day, even if it was logged later or has since been replaced.
- A test is judged by the class that the lot holds now. It expires on the same day of the month, or on the last day of a shorter month, and the lot can't be sold on that day.
- Uncertified seed needs no test, since it can't be sold. Log it as discarded if it leaves as grain.

### Sales, notices and returns
- A sale goes out as the class that its lot holds at that line, and at first that's what its buyer was told.
- A sale's standing is the class that its lot holds now, if the sale's test meets that class's minimum and was within that class's life on the sale's day. Otherwise it's withdrawn, though its line is still taken and its weight stays sold. A new reason for withdrawing isn't a change of standing.
- A notice or a return is about one buyer's sales of that very lot, and not of its pieces. The sales with no buyer count as one buyer's.
- A notice is refused if none of those sales is on the recall list at that line.
- A return is taken even if the lot is used up or uncertified, or the sales are withdrawn.

### Downgrades
- The usual step between generations isn't listed. A blend lists each ingredient that's below its best one.
- A finding is listed as a fall from what the lot's seed allows, which for received seed is the class that it came with. It comes after the lot's inherited downgrade and any ingredients.
- A finding, or anything in its field, that lowered a lot stays listed even if its seed later falls as far. Anything else on its record is listed only while it allows less than the seed does.
- A crop that's lowered by a late finding on an earlier crop in its field names that crop's harvest or abandonment, and the finding is listed under the earlier crop.
- An inherited downgrade goes back through the seed, or the lot that returned seed was sold from, to the nearest lot whose own field or finding brought it down to the class that it holds. Being blended isn't such a loss. It names the event that first did so, and not a later one that would have done as much. If one event lowers a crop as far by its seed as by its field, it goes back through the seed.
