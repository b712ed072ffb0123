# Notes

## Open questions about the spec
- **Can a generation keep its class?** The spec says both that each generation is "a step lower" and that a harvest "never outranks" its seed. We take the stricter one, so a harvest is always at least a step lower. Breeder seed that the breeder has renewed is logged as newly received.
- **What is a field history rule?** We take it as the years that a field must rest from the crop before it grows a class. An earlier crop of this variety, of that class or a higher one, needs no rest.
- **Does a poor germination result lower the class?** The spec only covers an expired test. We treat a poor result the same way: it blocks sale and leaves the class alone.
- **Can a planting be harvested twice,** as a perennial would be? We say no: one planting gives one lot.
- **Can the rules change over time?** We say no: one ladder judges the whole record, past sales included.
- **Must a crop also meet the rules of the classes below its own?** We say yes, so a Foundation crop that has had Foundation's rest is uncertified if Certified asks for a longer one. The alternative is to judge each class by its own rule alone.
- **Can stored seed lose its class by a finding?** We say no: only a crop can be inspected. Received seed, a piece or a blend that turns out to be off-type can only be discarded, and what came from it keeps its class. The alternative is to allow a finding on any lot.
- **Does a supplier's germination test count?** A test can't be dated before its lot was received, and one that's logged on arrival runs from that day, which is too long. The alternative is to let a test give an earlier date.

## Rules that must always hold
1. A blend never ranks above its lowest ingredient, or below it, and a split holds the class of the lot that it came from.
2. A harvest never outranks its planted seed. It is at least a step lower, unless the seed was already uncertified.
3. A lot never gets a class back, and never loses one without a logged event to show for it.
4. No seed is sold without a class and a current, passing germination test. A test never changes a class.
5. Splitting and blending conserve weight to the gram, and nobody takes more from a lot than it holds.
6. An event that is refused changes nothing.

## Other rules
- A book is about one variety. Names are case-sensitive, and a lot's name can't be used again.
- Events on the same day count in the order they were logged. A report for an earlier day leaves out later events and says so, but a mistake in them is still an error.
- In the library, a book answers no question about a day before its last event. Ask the journal for that day's book.
- Weights are whole grams, and an event moves at least one. A part of a gram is refused, never rounded.
- A planting takes seed from one lot, and a field holds one crop at a time.
- To hold a class, a crop also has to meet the rest and inspection rules of every class below it. A lower class may ask for more than a higher one, but its rest still doesn't apply after a crop that held it.
- Rest runs from the day that the earlier crop left the field to the day of planting. An abandoned crop counts too, with the class that it held while it stood.
- A crop that breaks a field rule, or has too few inspections, isn't refused. It takes the best class whose rules it meets.
- The worst inspection stands. Every inspection of the standing crop counts toward the number required, whatever it found.
- An inspection that's logged after the harvest doesn't count toward that number, but can still lower the class. Then every lot that came from that one follows, and so may later crops in its field. Sales already made stand.
- The latest germination test counts, and it's judged by the class that the lot holds now.
- A test expires on the same day of the month, or on the last day of a shorter month. The lot can't be sold on that day.
- A piece of a split keeps the test that its lot had at the time, and later tests of either don't cover the other. A blend or a harvest needs a test of its own.
- Seed may be planted with no current test. Uncertified seed and the lowest class may be planted too, but aren't listed for it, since their crop is uncertified.
- Uncertified seed can't be sold and needs no test. Log it as discarded if it leaves as grain.
- The usual step between generations isn't listed as a downgrade. A blend lists each ingredient that's below its best one. A crop that's lowered by a late finding on an earlier crop in its field names that crop's harvest or abandonment, and the finding is listed under the earlier crop.
- An inherited downgrade names one event: the one that set the class of the nearest crop, going back through the seed, that lost its class in its own field. At a blend, it goes back through the lowest ingredient, or the first listed of those that tie.
- What lowered a crop stays listed even if its seed later falls as far. Anything else on its record is listed only while it allows less than the seed does.
- A book refuses seed once the grams that it has received and harvested would pass 2^63 - 1.
