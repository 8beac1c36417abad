# Notes

## Open questions
- **Who supplies the lists of commonly made values?** The spec doesn't say. The standard E series come with the program, and lists that the user gives rank ahead of them.
- **What is the tolerance of a marking that gives none, such as 472?** It isn't guessed, since a wrong guess could pass a bad spare. No spare qualifies until the user gives the tolerance.

## Rules that must always hold
1. Whatever the unreadable places really say, my part's value is among the readings, and every reading agrees with what I could read.
2. Bands are read from both ends, unless I say which band is first.
3. A marking that I'm told to look for means exactly my part's value. Nothing is rounded.
4. A spare is offered only if every value that it could have is one that the original could have had, and every such spare is offered.
5. More common values come first, and ranking never hides a reading.
6. A mistake in one of my lists is reported with its line, and is never skipped or rounded.
