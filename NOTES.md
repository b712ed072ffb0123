# Notes

## Open questions about the spec
- **Can a generation keep its class?** The spec says both that each generation is "a step lower" and that a harvest "never outranks" its seed. We take the stricter one, so a harvest is always at least a step lower. Breeder seed that the breeder has renewed is logged as newly received.
- **What is a field history rule?** We take it as the years that a field must rest from the crop before it grows a class. An earlier crop of this variety, of that class or a higher one, needs no rest.
- **Does a poor germination result lower the class?** The spec only covers an expired test. We treat a poor result the same way: it blocks sale and leaves the class alone.
- **Can a planting be harvested twice,** as a perennial would be? We say no: one planting gives one lot.
- **Can the rules change over time?** We say no: one ladder judges the whole record, past sales included.

## Rules that must always hold
1. A blend never ranks above its lowest ingredient, and a split holds the class of the lot that it came from.
2. A harvest never outranks its planted seed. It is at least a step lower, unless the seed was already uncertified.
3. A lot never gets a class back, and never loses one without a logged event to show for it.
4. No seed is sold without a class and a current, passing germination test. A test never changes a class.
5. Splitting and blending conserve weight to the gram, and nobody takes more from a lot than it holds.
6. An event that is refused changes nothing.
