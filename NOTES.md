# Notes

## Open questions about the spec
- **When two ingredients of a blend fall to the same class, should its inherited downgrade name the one that fell first?** It names the one that's listed first, as it always has. So if M is blended from A and B, and B fails and then A does, M's entry moves from B's inspection to A's, though clearing A wouldn't clear M. Rule 14 allows that, since A is seed that M came from.

## Rules that must always hold
1. No lot ranks above a finding on it, or above what the seed that it came from allows. A received lot holds the class that it came with, a piece that of the lot that it was split from, returned seed that of the lot that it was sold from, and a blend that of its lowest ingredient, unless a finding on that very lot puts it lower.
2. A harvest never outranks its planted seed. It is at least a step lower, unless the seed was already uncertified.
3. A lot never gets a class back, and never loses one without a logged event to show for it.
4. No seed is sold unless it has a class, and the most recently made test that covers it passes and is within its life, counted from the day made. A test never changes a class.
5. Splitting and blending conserve weight to the gram, and nobody takes more from a lot than it holds.
6. An event that is refused changes nothing.
7. A sale is on the recall list exactly when its standing differs from what its buyer was last told.
8. A notice changes no lot's class, weight or test, and nothing changes the class that a sale went out as.
9. No buyer returns more of a lot than they bought of it.
10. The stock equals what was received, harvested or returned, less what was planted, sold or discarded.
11. Returned seed isn't sold until it passes a test made on or after the day that it came back.
12. A crop's inspections count toward its class once for each day.
13. No name in a journal holds a control, format or separator character.
14. An event that lowers neither a lot nor any seed that it came from doesn't change which event its inherited downgrade names.

## Other rules
- A book is about one variety. Names are case-sensitive, and a lot's name can't be used again.
- A line break that has only white space after it, at the very end of a comment, hides nothing and is passed over.
- One ladder judges the whole record, past sales included.
- Events on the same day count in the order they were logged. A report for an earlier day leaves out later events and says so, but a mistake in them is still an error.
- In the library, a book answers no question about a day before its last event. Ask the journal for that day's book.
- Weights are whole grams, and an event moves at least one. A part of a gram is refused, never rounded.
- A planting takes seed from one lot and is harvested at most once, and a field holds one crop at a time.
- Breeder seed that the breeder has renewed is logged as newly received, since a harvest is always a step lower.
- To hold a class, a crop also has to meet the rest and inspection rules of every class below it. A lower class may ask for more than a higher one, but its rest still doesn't apply after a crop that held it.
- A field needs no rest for a class after a crop of this variety that held that class or a higher one.
- Rest runs from the day that the earlier crop left the field to the day of planting. An abandoned crop counts too, with the class that it held while it stood.
- A crop that breaks a field rule, or has too few inspections, isn't refused. It takes the best class whose rules it meets.
- The worst inspection stands. Each day that the standing crop was inspected counts toward the number required, whatever was found. A second inspection that day is still taken, and so is its finding.
- A finding can be logged on any lot, even one that's used up. One on a harvested crop, a received or returned lot, a piece or a blend never counts toward that number, but can still lower the class. A pass, or a higher class, changes nothing.
- When a lot is lowered, every lot that came from it follows, whether made before or after the finding, and so may later crops in those lots' fields.
- A finding doesn't pass back through the seed: a piece's parent and the other pieces, a blend's ingredients, or the lot that returned seed was sold from, keep their class.
- The germination test that was made last counts, and of two made on one day, the one logged later. One made before the test on record is taken, and may still count for an earlier sale or piece. One that has already expired is taken too.
- A test is judged by the class that the lot holds now. A poor result blocks sale, as an expired one does.
- A test is refused if it was made after its line's day, or before the seed was harvested, blended or returned. A piece has the same limit as the lot that it was split from, and received seed has no earliest day.
- A test's line takes its place in the journal, and is left out of an earlier day's report, by its own date and not the day made.
- A test expires on the same day of the month, or on the last day of a shorter month. The lot can't be sold on that day.
- A test, good or poor, covers its lot, every piece split from it on a later day than the test was made, and their pieces, whenever it's logged. One made on the day of a split covers the piece only if it's logged before the split.
- No test passes to a parent. A blend, a harvest or a returned lot needs a test of its own, and no test passes between a returned lot and the lot that it was sold from.
- Seed may be planted with no current test. Uncertified seed and the lowest class may be planted too, but aren't listed for it, since their crop is uncertified.
- Uncertified seed can't be sold and needs no test. Log it as discarded if it leaves as grain.
- A sale goes out as the class that its lot holds at that line, and at first that's what its buyer was told. A buyer is one word, is case-sensitive and is never declared.
- A sale's test is the one that counts among those that cover its lot and were made on or before the sale's day, even if it was logged later or has since been replaced.
- A sale's standing is the class that its lot holds now, if the sale's test meets that class's minimum and was within that class's life on the sale's day. Otherwise it's withdrawn. Its line is still taken, and its weight stays sold.
- A notice tells one buyer the present standing of each of their listed sales of that very lot, and not of its pieces. With no buyer, it's for just the sales that have none. It's refused if no such sale is listed at that line.
- A sale comes back on the list if its standing changes again, and leaves it with no notice if its standing goes back to what the buyer was last told. A new reason for withdrawing isn't a change.
- A return is refused if it's more than that buyer's sales of that very lot, less what they've already returned of it. Sales of its pieces don't count, and with no buyer, just the sales that have none do. The lot may be used up or uncertified, and the sales may be withdrawn.
- A return changes no sale. The sale stays on the recall list at its full weight, even if all of it has come back.
- A returned lot inherits the downgrades of the lot that it was sold from, as a piece does.
- The usual step between generations isn't listed as a downgrade. A blend lists each ingredient that's below its best one. A crop that's lowered by a late finding on an earlier crop in its field names that crop's harvest or abandonment, and the finding is listed under the earlier crop.
- An inherited downgrade goes back through the seed, to the nearest lot whose own field or finding brought it down to the class that it holds. It names the event that first did so, and not a later one that would have done as much. If one event lowers a crop as far by its seed as by its field, it goes back through the seed. Being blended isn't such a loss. At a blend, it goes back through the lowest ingredient, or the first listed of those that tie.
- A finding on a received or returned lot, a piece or a blend is listed as a fall from the class that it was received as, or that its parent, its lowest ingredient or the lot that it was sold from allows. It comes after the lot's inherited downgrade and any ingredients.
- A finding, or anything in its field, that lowered a lot stays listed even if its seed later falls as far. Anything else on its record is listed only while it allows less than the seed does.
- A book refuses seed once the grams that it has received, harvested and taken back would pass 2^63 - 1.
